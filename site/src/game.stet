// Which street is being played, and the player's design for it.
import ./rules/canopy { Canopy, Design }
import ./rules/puzzle { first_design }
import ./rules/town { town }

// Streets are numbered from 1.
pub var number = 1
pub var design: Design = first_design

pub live puzzle = town[@number - 1]
pub live street = @puzzle.street
pub live umbrellas = @street.spans.size
pub live segment_count = @design.segment_count(@umbrellas)

// This is none if the design is refused.
pub live opened: Canopy? = some(canopy.open(@design, @street.spans)) catch _ { none }
pub live is_refused = @opened is none

pub fn go_to(street_number: Int) {
  @number = street_number.clamp(1, town.size)
  @design = first_design
}

pub fn set_design(changed: Design) { @design = changed }
