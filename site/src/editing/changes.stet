// How a button or a key changes the work. Each of these first lets go of any drag.
import ../game
import ../rules/place { Work }
import ./drags
import ./history

// Shows changed work, and saves it as the draft. Nothing is saved or recorded if it's no different.
pub fn save_as_step(work: Work) {
  drags.let_go()
  if work == game.work { return }
  before = copy game.work
  history.show_unsaved(work)
  history.save_shown_as_step(before)
}

pub fn undo() {
  // A drag that this ends is undone at once, so there's nothing to say about it.
  drags.let_go(is_quiet: true)
  history.step_back()
}

pub fn redo() {
  drags.let_go()
  history.step_forward()
}
