// Which street is being played.
import ./rules/town { town }

// Streets are numbered from 1.
pub var number = 1
pub live puzzle = town[@number - 1]

pub fn go_to(street_number: Int) { @number = street_number.clamp(1, town.size) }
