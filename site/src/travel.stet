// Going from one street to another. The drag, the choice, the hint and Undo are all left behind.
import ./editing/choice
import ./editing/drags
import ./editing/history
import ./game
import ./hint
import ./progress
import ./rules/atlas
import ./rules/place { Place }

pub fn visit(destination: Place) {
  drags.cancel()
  history.clear()
  choice.clear()
  hint.turn_off()
  game.go_to(destination)
}

// From a street that has no number, the next two both lead back to the last one that had.
pub fn visit_next() {
  visit(:numbered(game.number.map(atlas.after) else progress.last_visited()))
}

pub fn visit_previous() {
  visit(:numbered(game.number.map(it => it - 1) else progress.last_visited()))
}
