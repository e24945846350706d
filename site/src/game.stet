// Which street is being played, and the player's design for it.
import ./rules/atlas { StreetNumber }
import ./rules/canopy { Canopy, Design }
import ./rules/puzzle { first_design }

pub var number: StreetNumber = 1
pub var design: Design = first_design

pub live puzzle = atlas.puzzle_at(@number)
pub live street = @puzzle.street
pub live umbrellas = @street.spans.size
pub live segment_count = @design.segment_count(@umbrellas)

// This is none if the design is refused.
pub live opened: Canopy? = some(canopy.open(@design, @street.spans)) catch _ { none }
pub live is_refused = @opened is none

pub fn go_to(street_number: StreetNumber) {
  @number = street_number
  @design = first_design
}

pub fn set_design(changed: Design) { @design = changed }
