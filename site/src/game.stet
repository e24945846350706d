// Which street is being played, the player's design for it, and its shower.
import ./progress
import ./rules/atlas { StreetNumber }
import ./rules/canopy { Design }
import ./rules/round { Round }
import ./rules/spelling { design_from }

pub var round = resume(progress.last_visited())

// The player's own design, as it's saved. Another is shown during a drag, or after following a
// link.
pub var draft = copy @round.design

pub live number = @round.number
pub live puzzle = @round.puzzle
pub live street = @puzzle.street

pub live design = @round.design
pub live umbrellas = @street.spans.size
pub live segment_count = @design.segment_count(@umbrellas)

// A struck lamppost and the shelter show at once, and the rest of this waits for the shower.
pub live forecast = @round.forecast
pub live is_refused = @forecast is none

fn resume(street_number: StreetNumber) -> Round {
  Round(street_number, progress.draft(street_number))
}

pub fn go_to(street_number: StreetNumber) {
  @round = resume(street_number)
  @draft = @design
  progress.save_visit(@number)
}

pub fn set_design(changed: Design) { @round.redesign(changed) }

pub fn save_draft(changed: Design) {
  @draft = changed
  progress.save_draft(@number, changed)
}

// Takes up the draft that another tab has saved for this street. Returns false if there's no news.
pub fn take_newer_draft() -> Bool {
  newer = design_from(progress.draft(@number), @street) else return false
  if newer == @draft { return false }
  @draft = newer
  true
}

pub fn open_umbrella() { @round.open() }

pub fn start_rain() { @round.start_rain() }

pub fn finish_shower() {
  @round.finish()
  if @round.win() is some(win) { progress.save_win(win, win.design == @draft) }
}

pub fn call_off_shower() { @round.call_off() }
