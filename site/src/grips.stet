// What the maker takes hold of in the workshop: each piece, and its ends or its lantern.
import ./editing/choice { Handle }
import ./editing/drags
import ./rules/arranging { Grip, Part, grips_of, position }
import ./rules/layout { Kind, Layout, Piece }
import ./rules/street { lantern_height, lantern_radius, soil_height }
import ./trial
import ./wording { grip_name, grip_position }

// Where pieces overlap, a press goes to the one in front, and the smallest are in front.
table depth(kind: Kind) -> Int {
  :umbrella => 0
  :lamppost => 1
  :bed      => 2
  :person   => 3
}

pub view Grips(layout: Layout) {
  live all = grips_of(layout).sorted_by(it => depth(layout.pieces[it.piece].kind()))

  <g class="grips" class.resting={trial.phase != :drafting}>
    <Layer layout={layout} grips={@all.filter(it => it.part == :whole)}/>
    <Layer layout={layout} grips={@all.filter(it => it.part != :whole)}/>
  </g>
}

// The chosen one is drawn again in front, so that it can be dragged out from behind another.
view Layer(layout: Layout, grips: [Grip]) {
  for i, grip in grips key i {
    <g
      class="grip"
      id={Handle.piece(grip).id()}
      role="button"
      tabindex="0"
      aria-label={grip_name(layout, grip)}
      aria-description="{grip_position(layout, grip)}. The arrow keys move it."
      on.pointerdown={drags.grab_piece(grip, event)}
      on.focus={choice.choose(:piece(grip))}
      on.keydown={choice.choose(:piece(grip))}
    >
      <Target piece={layout.pieces[grip.piece]} part={grip.part}/>
    </g>
  }
  if choice.grip is some(grip) and grips.has(grip) {
    <g class="grip chosen" aria-hidden="true" on.pointerdown={drags.grab_piece(grip, event)}>
      <Target piece={layout.pieces[grip.piece]} part={grip.part}/>
    </g>
  }
}

view Target(piece: Piece, part: Part) {
  live box = box_around(piece, part)

  <g
    class.knob={part is :left_end | :right_end}
    transform="translate({@box.x - @box.width / 2} {@box.bottom})"
  >
    <rect class="margin" width={@box.width} height={@box.height}/>
    <rect class="edge" width={@box.width} height={@box.height} rx="90"/>
  </g>
}

// `x` is its middle.
data Bounds { x: Int, bottom: Int, width: Int, height: Int }

fn box_around(piece: Piece, part: Part) -> Bounds {
  at = position(piece, part)
  match (piece, part) {
    (:person(figure, _, _), _) => Bounds {
      x: at.x,
      bottom: at.y,
      width: figure.width,
      height: figure.height,
    }
    (:bed(left, right, _), :whole) => Bounds {
      x: (left + right) / 2,
      bottom: at.y,
      width: right - left,
      height: 1200,
    }
    (:bed(_, _, _), _) => Bounds { x: at.x, bottom: at.y, width: 220, height: soil_height }
    (:lamppost(_, height, _), :whole) => Bounds { x: at.x, bottom: 0, width: 300, height }
    (:lamppost(_, _, _), _) => Bounds {
      x: at.x,
      bottom: at.y - lantern_height,
      width: 2 * lantern_radius,
      height: lantern_height,
    }
    (:umbrella(_), :whole) => Bounds { x: at.x, bottom: 0, width: 300, height: max(at.y, 1400) }
    (:umbrella(_), _) => Bounds { x: at.x, bottom: at.y - 180, width: 360, height: 360 }
  }
}
