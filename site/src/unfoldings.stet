// The choice of three unfoldings or four, and what that costs in segments.
import icons { Icon }
import ./editing/frame_edits
import ./game
import ./layers { Layer, layers_of, resting_shapes }
import ./picture/umbrella { Cloth }
import ./rules/canopy { segment_limit }
import ./rules/puzzle { span }

const captions = ["The frame", "Unfolded once", "Twice", "Three times", "Four times"]

// One umbrella at each step of its unfolding.
pub view Steps() {
  live layers = layers_of([span(0, 0, 6000, 0)], resting_shapes(game.design, game.umbrellas))

  <ol class="steps" aria-label="How one umbrella unfolds">
    for step in 0..=game.design.unfoldings {
      <li>
        if step < @layers.size {
          <Miniature layers={@layers[..step + 1]} fitting={@layers}/>
        } else {
          <div class="unopened"><Icon name={icons.umbrella_off}/></div>
        }
        <span>
          {captions[step]}
          <small>
            {game.design.frame.segment_count().pow(step + 1).with_noun("segment", "segments")}
            if game.umbrellas > 1 { " each" }
          </small>
        </span>
      </li>
    }
  </ol>
}

// Draws layers at the size at which the last of `fitting` just fits.
pub view Miniature(layers: [Layer], fitting: [Layer]) {
  <svg class="miniature" viewBox={bounds(fitting)} aria-hidden="true">
    <g transform="scale(1 -1)"><Cloth layers={layers}/></g>
  </svg>
}

fn bounds(layers: [Layer]) -> Text {
  last = layers.last() else return "0 0 1 1"
  points = last.segments.flat_map(it => [it.from, it.to])
  (xs, ys) = (points.map(it => it.x), points.map(it => -it.y))
  (left, top) = (xs.min() else 0, ys.min() else 0)
  "{left} {top} {(xs.max() else 0) - left} {max((ys.max() else 0) - top, 1)}"
}

pub view Budget() {
  <div class="budget" class.over={game.is_refused}>
    <div class="segmented" role="group" aria-label="Unfoldings">
      for times in [3, 4] {
        <button
          aria-pressed={game.design.unfoldings == times}
          on.click={frame_edits.set_unfoldings(times)}
        >
          "Unfold {times} times"
        </button>
      }
    </div>
    <div class="gauge" aria-hidden="true">
      <div style.width="{min(game.segment_count * 100 / segment_limit, 100)}%"></div>
    </div>
    <p class="segment-count">
      <strong>{game.segment_count.with_commas()}</strong>
      " of {segment_limit.with_commas()} segments"
    </p>
  </div>
}
