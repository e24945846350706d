// Every street, by its number. The town's come first, and the outskirts follow.
import ./outskirts
import ./puzzle { Puzzle }
import ./town { town }

pub const last_street = 999

pub type StreetNumber = Int where 1 <= it <= last_street

pub fn puzzle_at(number: StreetNumber) -> Puzzle {
  if number <= town.size { town[number - 1] } else { outskirts.invent(number) }
}

// The street after the last is the first.
pub fn after(number: StreetNumber) -> StreetNumber { number % last_street + 1 }
