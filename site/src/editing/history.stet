// Undo, and how what's shown becomes the saved draft.
//
// A name that ends in `as_step` adds a step for Undo, and no other does. The draft is saved by a
// name that has `save` as a word, and by stepping back or forward.
import extra/undo
import widgets/toasts
import ../game
import ../rules/bending
import ../rules/canopy { Design }
import ../rules/place { Work }
import ../rules/puzzle { first_design }
import ./choice

// What Undo brings back. The two differ where a linked design was shown in front of the draft.
data Version { shown: Work, draft: Work }

var versions = undo.History<Version>.new()

pub live can_undo = @versions.can_undo()
pub live can_redo = @versions.can_redo()

fn current() -> Version { Version { shown: game.work, draft: game.draft } }

// Nothing stays chosen if the corners or the pieces have been renumbered.
pub fn show_unsaved(work: Work) {
  (sides, kinds) = (game.design.frame.segment_count(), copy game.piece_kinds)
  game.set_work(work)
  if choice.corner is not none and game.design.frame.segment_count() != sides { choice.clear() }
  if choice.grip is not none and game.piece_kinds != kinds { choice.clear() }
}

// This is for a linked design, which only replaces the draft once the player changes it.
pub fn show_unsaved_as_step(design: Design) {
  if design == game.design { return }
  @versions.record(current())
  show_unsaved(game.work.with_design(design))
}

// `before` is what was shown before the change, which is the draft unless it was a linked design.
pub fn save_shown_as_step(before: Work, is_quiet: Bool = false) {
  is_draft_lost = not [before, game.work, game.work.with_design(first_design)].has(game.draft)
  if is_draft_lost and not is_quiet {
    toasts.show("This is now your draft for this street. Undo takes you back to your own.")
  }

  @versions.record(Version { shown: before, draft: game.draft })
  game.save_draft(game.work)
}

// Lets Undo go back to a draft, without changing what's shown or saved.
pub fn record_as_step(draft: Work) { @versions.record(Version { shown: draft, draft }) }

pub fn clear() { @versions.clear() }

pub fn step_back() {
  var version = current()
  if @versions.undo(edit version) { show_and_save(version) }
}

pub fn step_forward() {
  var version = current()
  if @versions.redo(edit version) { show_and_save(version) }
}

fn show_and_save(version: Version) {
  added = bending.added_corner(game.design.frame, version.shown.design.frame)
  show_unsaved(version.shown)
  game.save_draft(version.draft)
  if added is some(index) { choice.choose(:corner(index), focus: :moves_from_a_handle) }
}
