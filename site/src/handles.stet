// The frame as it's edited: its rib, a handle at each corner, and a plus on each segment.
import ./editing/choice { Handle }
import ./editing/drags
import ./game
import ./hint
import ./picture/paths { outline }
import ./rules/bending
import ./rules/canopy { Design, copy_along, unfold }
import ./rules/geometry { Point }
import ./rules/pluses { with_room }
import ./trial
import ./wording { along_and_up }

pub view Handles() {
  live shape = game.design.frame
  live segments = copy_along(game.span, @shape.points)
  live corners = @segments[1..].map(it => it.from)
  live pluses = with_room(
    @segments,
    List.filled_by(@segments.size, i => bending.split(@shape, i, game.span) is not none),
  )

  var hovered: Int? = none

  // A margin that's removed never hears the pointer leave.
  task forget_hover {
    restart on @corners.size

    @hovered = none
  }

  // A press gives the focus to its corner, and the browser would then take it away again.
  <g class.resting={trial.phase != :drafting} on.mousedown={event.prevent_default()}>
    if hint.is_on and not trial.is_under_way and game.scene.hint is some(design) {
      <HintFrame design={design}/>
    }
    <path class="rib" d={outline(unfold(game.street.spans, @shape.points))}/>

    // A press goes to what's in front, so whatever can be seen comes after the corners' margins.
    for index, at in @corners key index {
      <Margin index={index} at={at} on.hover={@hovered = if value { some(index) } else { none }}/>
    }
    for i, segment in @segments key i {
      // A touch belongs to the element that it came down on, so that has to outlast the drag.
      if @pluses.has(i) or drags.is_under_way {
        <Plus segment={i} at={segment.middle()} is_shown={@pluses.has(i)}/>
      }
    }

    // When the corners are renumbered, the key keeps the focus from passing to another.
    for index, at in @corners key index {
      <Corner key={@corners.size} index={index} at={at} is_hovered={@hovered == index}/>
    }
  </g>
}

// The hint's frame, for the player to trace. The page's sentences call this drawing a sketch.
view HintFrame(design: Design) {
  live segments = copy_along(game.span, design.frame.points)

  <g class="sketch">
    <path d={outline(@segments)}/>
    for i, segment in @segments[1..] key i {
      <circle cx={segment.from.x} cy={segment.from.y} r="380"/>
    }
  </g>
}

// It's only for a pointer, since the Add corner button does the same job.
view Plus(segment: Int, at: Point, is_shown: Bool) {
  <g
    class="plus"
    class.gone={not is_shown}
    id="plus-{segment}"
    transform="translate({at.x} {at.y})"
    aria-hidden="true"
    on.pointerdown={drags.grab_plus(segment, event)}
  >
    <circle class="target" r="330"/>
    // `clearance`, in rules/pluses.stet, depends on this radius.
    <circle class="disc" r="190"/>
    <path d="M-95 0 H95 M0 -95 V95"/>
  </g>
}

// The unseen room around a corner, from which it can be picked up.
view Margin(index: Int, at: Point, on.hover: Bool) {
  <g
    class="margin"
    transform="translate({at.x} {at.y})"
    aria-hidden="true"
    on.pointerdown={drags.grab_corner(index, event)}
    on.pointerenter={on.hover(true)}
    on.pointerleave={on.hover(false)}
  >
    <path d="M0 0 h1"/>
    <circle class="target" r="450"/>
  </g>
}

view Corner(index: Int, at: Point, is_hovered: Bool) {
  <g
    class="corner"
    class.hovered={is_hovered}
    class.selected={choice.corner == index}
    id={Handle.corner(index).id()}
    transform="translate({at.x} {at.y})"
    role="button"
    tabindex="0"
    aria-label="Corner {index + 1}"
    aria-description="{along_and_up(at)}. The arrow keys move it."
    on.pointerdown={drags.grab_corner(index, event)}
    on.focus={choice.choose(:corner(index))}
  >
    <circle class="halo" r="450"/>
    // `clearance`, in rules/pluses.stet, depends on this radius.
    <circle class="knob" r="260"/>
  </g>
}
