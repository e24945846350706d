// The frame as it's edited: its rib, a handle at each corner, and a plus on each segment.
import ./editor
import ./game
import ./picture/paths { outline }
import ./rules/bending
import ./rules/canopy { Design, copy_along, unfold }
import ./rules/geometry { Point }
import ./trial
import ./wording { along_and_up }

pub view Handles() {
  live shape = game.design.frame
  live segments = copy_along(editor.span, @shape.corners)

  <g class.resting={trial.phase != :drafting}>
    if editor.shows_sketch and not trial.is_under_way and game.scene.sketch is some(sketch) {
      <Sketch sketch={sketch}/>
    }
    <path class="rib" d={outline(unfold(game.street.spans, @shape.corners))}/>
    for i, segment in @segments key i {
      is_shown = bending.split(@shape, i, editor.span) is not none

      // A touch belongs to the element that it came down on, so that has to outlast the drag.
      if is_shown or editor.is_dragging {
        <Plus segment={i} at={segment.middle()} is_shown={is_shown}/>
      }
    }

    // When the corners are renumbered, the key keeps the focus from passing to another.
    for bend in 0..@segments.size - 1 {
      <Corner key={@segments.size} bend={bend} at={@segments[bend].to}/>
    }
  </g>
}

// The inventor's own frame, for the player to trace.
view Sketch(sketch: Design) {
  live segments = copy_along(editor.span, sketch.frame.corners)

  <g class="sketch">
    <path d={outline(@segments)}/>
    for i, segment in @segments[1..] key i {
      <circle cx={segment.from.x} cy={segment.from.y} r="380"/>
    }
  </g>
}

// It's only for a pointer, since the Add corner button does the same job.
view Plus(segment: Int, at: Point, is_shown: Bool) {
  <g
    class="plus"
    class.gone={not is_shown}
    id="plus-{segment}"
    transform="translate({at.x} {at.y})"
    aria-hidden="true"
    on.pointerdown={editor.grab_middle(segment, event)}
  >
    <circle class="target" r="330"/>
    <circle class="disc" r="190"/>
    <path d="M-95 0 H95 M0 -95 V95"/>
  </g>
}

view Corner(bend: Int, at: Point) {
  <g
    class="corner"
    class.selected={editor.selected == bend}
    id="corner-{bend}"
    transform="translate({at.x} {at.y})"
    role="button"
    tabindex="0"
    aria-label="Corner {bend + 1}"
    aria-description="{along_and_up(at)}. The arrow keys move it."
    on.pointerdown={editor.grab(bend, event)}
    on.focus={editor.select(bend)}
  >
    <circle class="target" r="100"/>
    <circle class="halo" r="450"/>
    <circle class="knob" r="260"/>
  </g>
}

// The page hears this, so the keys go to the corner that's marked, wherever the focus is.
pub fn steer(event: KeyEvent) {
  if editor.selected is none or event.in_text_field { return }
  if event.ctrl or event.alt or event.meta { return }
  step = if event.shift { 400 } else { 80 }
  match event.key {
    "ArrowLeft" => editor.nudge(-step, 0)
    "ArrowRight" => editor.nudge(step, 0)
    "ArrowUp" => editor.nudge(0, step)
    "ArrowDown" => editor.nudge(0, -step)
    "Delete" | "Backspace" => editor.remove_corner()
    else => return
  }

  event.prevent_default()
}
