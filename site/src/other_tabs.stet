// Keeping up with what the player does in another tab.
import ./editing/drags
import ./editing/history
import ./game
import ./progress
import ./travel

// Without this, the next change here would be saved over the other tab's work.
task follow_other_tabs {
  restart on game.saved_draft

  old_draft = copy game.draft
  if not game.take_newer_draft() { return }
  drags.cancel()
  if game.work == old_draft {
    // It's a step like any other, so that Undo brings back what was here.
    history.record_as_step(old_draft)
    history.show_unsaved(game.draft)
  } else {
    // A linked design stays in view, as if the link had just been followed.
    history.clear()
    history.record_as_step(game.draft)
  }
}

// It may have been forgotten in another tab. Nothing that's done in it could be saved.
task leave_forgotten_street {
  run while game.bookmark is :friends(key) and not progress.friends_keys.has(key)

  travel.visit(:numbered(progress.last_visited()))
}
