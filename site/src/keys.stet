// The page's whole keyboard: the arrows and Delete for what's chosen, and the shortcuts.
import widgets/shortcuts { Command }
import ./editing/changes
import ./editing/choice
import ./editing/drags
import ./editing/frame_edits
import ./editing/street_edits
import ./help
import ./hint
import ./trial

type Action = open | add_corner | even_up | undo | redo | hint | cancel_drag | help

const commands: List<Command<Action>> = [
  Command { id: :open, label: "Open the umbrella", keys: "o" },
  Command { id: :add_corner, label: "Add a corner", keys: "a" },
  Command { id: :even_up, label: "Even up the frame", keys: "e" },
  Command { id: :undo, label: "Undo", keys: "mod+z" },
  Command { id: :redo, label: "Redo", keys: "mod+shift+z" },
  Command { id: :hint, label: "Show or hide the hint", keys: "h" },
  Command { id: :cancel_drag, label: "Put back what's being dragged", keys: "escape" },
  Command { id: :help, label: "How to play", keys: "?" },
]

var listener = shortcuts.Listener()

pub view ShortcutList() { <shortcuts.Sheet commands={commands}/> }

// The whole page hears this, so the keys go to what's chosen, wherever the focus is.
pub fn press(event: KeyEvent) {
  steer(event)
  match @listener.press(event, commands) else return {
    :open => trial.open_umbrella()
    :add_corner => frame_edits.add_corner()
    :even_up => frame_edits.even_up()
    :undo => changes.undo()
    :redo => changes.redo()
    :hint => hint.toggle()
    :cancel_drag => drags.cancel()
    :help => help.show()
  }
}

const steps_with_shift = 5

fn steer(event: KeyEvent) {
  if choice.chosen is none or event.in_text_field { return }
  if event.ctrl or event.alt or event.meta { return }
  steps = if event.shift { steps_with_shift } else { 1 }
  match event.key {
    "ArrowLeft" => nudge(-steps, 0)
    "ArrowRight" => nudge(steps, 0)
    "ArrowUp" => nudge(0, steps)
    "ArrowDown" => nudge(0, -steps)
    "Delete" | "Backspace" => remove()
    else => return
  }

  event.prevent_default()
}

fn nudge(right: Int, up: Int) {
  if choice.grip is none {
    frame_edits.nudge_corner(right, up)
  } else {
    street_edits.nudge_piece(right, up)
  }
}

fn remove() {
  if choice.grip is none { frame_edits.remove_corner() } else { street_edits.remove_piece() }
}
