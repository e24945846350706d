// Which street is being played, and the player's design for it.
import ./progress
import ./rules/atlas { StreetNumber }
import ./rules/canopy { Design }
import ./rules/verdict { Verdict }

pub var number: StreetNumber = progress.last_visited()
pub live puzzle = atlas.puzzle_at(@number)
pub live street = @puzzle.street

pub var design: Design = progress.draft(@number, @street)
pub live umbrellas = @street.spans.size
pub live segment_count = @design.segment_count(@umbrellas)

// A struck lamppost and the shelter show at once, and the rest of this waits for the shower.
pub live forecast: Verdict? = verdict.forecast(@design, @street)
pub live is_refused = @forecast is none

pub fn go_to(street_number: StreetNumber) {
  @number = street_number
  @design = progress.draft(@number, @street)
  progress.save_visit(@number)
}

pub fn set_design(changed: Design) { @design = changed }

pub fn save_draft() { progress.save_draft(@number, @design) }
