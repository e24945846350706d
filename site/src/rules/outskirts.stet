// The streets beyond the town. Each is made up from its number, by drawing an umbrella at random
// and then crowding people, flowers and a lamppost around it.
//
// Saved wins and links name a street only by its number, so no change here may move anything in
// one. atlas.tests holds them still.
import random { Rng }
import ./canopy { Canopy, Design }
import ./frame { Frame }
import ./geometry { Area, Point, Segment, street_width }
import ./puzzle { Puzzle, first_design, solves, span }
import ./rain { Shower }
import ./street { Figure, Lamp, Person, Street, bed, lamp, person }
import ./verdict { forecast, stops_all, stops_none }

const first_names = ["Drizzle", "Puddle", "Mizzle", "Gutter", "Galosh", "Squall", "Brolly"]
const last_names = ["Lane", "Row", "Mews", "Terrace", "Close", "Parade", "Yard", "Gardens", "Wharf"]

fn name_of(number: Int) -> Text {
  "{first_names[number % first_names.size]} {last_names[number % last_names.size]}"
}

pub fn invent(number: Int) -> Puzzle {
  claim solves(result.hint, result.street) and not solves_from_above(first_design, result.street)

  var rng = random.new(number)
  loop {
    hint = random_design(edit rng) else continue
    street = street_around(hint, edit rng) else continue
    if solves_from_above(hint, street) and not solves_from_above(first_design, street) {
      story = "Nobody planned this street, but the inventor has an umbrella that fits it."
      return Puzzle { name: name_of(number), story, street, hint }
    }
  }
}

// This asks more than a shower does, since shelter from the side doesn't count. It's what chose the
// streets, so `solves` in its place would change some of them.
fn solves_from_above(attempt: Design, street: Street) -> Bool {
  found = forecast(attempt, street) else return false
  found.is_won() and street.people.all(it => stops_all(found.shower, it.area))
}

// Stet promises that `below` and `shuffle` stay the same between releases, but not `Rng.between`.
fn between(edit rng: Rng, low: Int, high: Int) -> Int { low + rng.below(high - low + 1) }

// The outer corners are high and wide, which makes a canopy spill past its tips.
fn random_design(edit rng: Rng) -> Design? {
  inner_count = between(edit rng, 0, 2)
  var corners: List<Point> = [
    Point { x: between(edit rng, 0, 280), y: between(edit rng, 200, 400) },
  ]
  for i in 1..=inner_count {
    x = 1000 * (i + 1) / (inner_count + 3) + between(edit rng, -80, 80)
    corners.push(Point { x, y: between(edit rng, -80, 380) })
  }

  corners.push(Point { x: between(edit rng, 720, 1000), y: between(edit rng, 200, 400) })
  Design { frame: try Frame.through(corners), unfoldings: if inner_count == 0 { 4 } else { 3 } }
}

fn random_span(edit rng: Rng) -> Segment {
  (middle, half) = (between(edit rng, 11_000, 13_000), between(edit rng, 4000, 5500))
  span(middle - half, between(edit rng, 4000, 6000), middle + half, between(edit rng, 4000, 6000))
}

fn street_around(hint: Design, edit rng: Rng) -> Street? {
  umbrella = random_span(edit rng)
  opened = canopy.open(hint, [umbrella]) catch _ { return none }
  shower = Shower.over(opened.segments, try rain.Wind.of(between(edit rng, -3, 3)))

  // A balcony, a window box and a lamppost each get their own third of the span.
  var spots = [18, 50, 82].map(percent => umbrella.from.toward(umbrella.to, F64(percent) / 100.0).x)
  rng.shuffle(edit spots)
  var cast: List<Figure> = [:postman, :duchess, :baker, :child]
  rng.shuffle(edit cast)

  holder = person(:inventor, umbrella.middle().x - 600)
  (left, right) = (try outermost(cast[0], shower, false), try outermost(cast[1], shower, true))
  Street {
    wind: shower.wind,
    spans: [umbrella],
    people: [holder, left, right, try highest(cast[2], spots[0], shower)],
    beds: [
      try nearest_bed(left.area.left, -1, shower),
      try lowest_box(spots[1], shower),
      try nearest_bed(right.area.right, 1, shower),
    ],
    lamps: [try tallest_lamp(spots[2] + 450, opened)],
  }
}

// Everything keeps this far from where it would fail, so that a solution needn't be exact.
const slack = 400

// An area that's wider by the slack, and whose top is higher by `lift`.
fn padded(area: Area, lift: Int) -> Area {
  top = area.top + lift
  Area { left: area.left - slack, right: area.right + slack, bottom: min(area.bottom, top), top }
}

// Every 200 mm from one place to another.
fn steps(from: Int, to: Int) -> List<Int> {
  List.filled_by(max((to - from) / 200 + 1, 0), i => from + 200 * i)
}

fn is_safe(someone: Person, shower: Shower) -> Bool {
  stops_all(shower, padded(someone.area, slack))
}

fn outermost(figure: Figure, shower: Shower, is_right: Bool) -> Person? {
  safe =
    steps(3000, street_width - 3000).map(x => person(figure, x)).filter(it => is_safe(it, shower))
  if is_right { safe.last() } else { safe.first() }
}

fn highest(figure: Figure, x: Int, shower: Shower) -> Person? {
  steps(4000, 9600)
    .map(floor => person(figure, x, floor: floor))
    .last_where(it => is_safe(it, shower))
}

// The first bed that's out in the rain, going from `edge` in a direction of 1 or -1.
fn nearest_bed(edge: Int, direction: Int, shower: Shower) -> Area? {
  steps(1400, 4000)
    .map(gap => edge + direction * gap)
    .filter(x => 1500 <= x <= street_width - 1500)
    .map(x => bed(x - 1000, x + 1000))
    .first_where(it => stops_none(shower, padded(it, 0)))
}

fn lowest_box(x: Int, shower: Shower) -> Area? {
  steps(4000, 10_400)
    .map(floor => bed(x - 600, x + 600, floor: floor))
    .first_where(it => stops_none(shower, padded(it, -slack)))
}

fn tallest_lamp(x: Int, opened: Canopy) -> Lamp? {
  steps(3600, 9000).map(height => lamp(x, height)).last_where(it => {
    not it.parts.any(part => opened.segments.any(segment => segment.touches(padded(part, slack))))
  })
}
