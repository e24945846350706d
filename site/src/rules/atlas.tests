import codec
import sha256 { sha256 }
import ./geometry { Area }
import ./challenge { Name }
import ./layout { Layout }
import ./puzzle { first_design, solves }
import ./reach { is_in_reach }
import ./spelling { spell }
import ./street { Street }

test "every street can be solved, with corners in reach, and five by the starting frame" {
  set_time_limit(300s)
  for number in 1..=last_street {
    found = puzzle_at(number)
    expect solves(found.hint, found.street)
    expect solves(first_design, found.street) == (number is 235 | 287 | 315 | 796 | 797)
    expect [found.hint, first_design].all(it => is_in_reach(it.frame, found.street.spans[0]))
  }
}

test "every street can be copied to the workshop, just as it is" {
  set_time_limit(300s)
  for number in 1..=last_street {
    found = puzzle_at(number)
    expect Layout.copied_from(found.street).street() == found.street
    expect Name.of(found.name) is not none
  }
}

test "in every street, the first people hold the umbrellas" {
  set_time_limit(300s)
  for number in 1..=last_street {
    found = puzzle_at(number).street
    expect every i, someone in found.people {
      found.is_at_a_handle(someone) == (i < found.spans.size)
    }
  }
}

test "a number always gives the same street, and the next one gives another" {
  expect puzzle_at(13) == puzzle_at(13) and puzzle_at(13).street != puzzle_at(14).street
  expect after(12) == 13 and after(999) == 1
}

fn edges(areas: [Area]) -> Text {
  areas.map(it => "{it.left}-{it.right} x {it.bottom}-{it.top}").join(", ")
}

// All that a verdict depends on. It names no field, so that renaming one doesn't change it.
fn survey(street: Street) -> List<Text> {
  spans = street.spans.map(it => "{it.from.x} {it.from.y} to {it.to.x} {it.to.y}")
  [
    "wind {street.wind}",
    "spans {spans.join(", ")}",
    "people {edges(street.people.map(it => it.area))}",
    "beds {edges(street.beds)}",
    "lamps {edges(street.lamps.flat_map(it => it.parts))}",
  ]
}

fn digest(lines: [Text]) -> Text { codec.hex(sha256(lines.join("\n"))[..8]) }

// The first is of the streets, and the second is of their names and hints.
fn fingerprints(first: StreetNumber, last: StreetNumber) -> (Text, Text) {
  var streets = List<Text>(), hints = List<Text>()
  for number in first..=last {
    found = puzzle_at(number)
    streets.append(survey(found.street))
    hints.push("{found.name} {spell(found.hint)}")
  }

  (digest(streets), digest(hints))
}

// Saved wins and shared links name a street only by its number. So if one of the next two tests
// fails, players' winning umbrellas have stopped winning. Put the streets back, and don't copy in
// the new values. New streets can go after the last.
test "the first made-up street stays as it was released" {
  expect survey(puzzle_at(13).street) == [
    "wind -3",
    "spans 6532 5482 to 17108 4307",
    "people 10870-11570 x 0-2100, 3925-4475 x 0-1250, 15425-16175 x 0-2050, 11470-12170 x 5600-7450",
    "beds 525-2525 x 400-400, 14604-15804 x 9400-9400, 17175-19175 x 400-400",
    "lamps 8826-8946 x 0-8600, 8826-8946 x 8480-8600, 8606-9166 x 7800-8600",
  ]
}

test "every street and its hint stay as they were released" {
  set_time_limit(300s)
  expect fingerprints(1, 12) == ("94e0cba73900f6e9", "65e4476819b985b3")
  expect fingerprints(13, 999) == ("72cdfafbd6edd86e", "3c6b917444dad483")
}
