import ./canopy { Design }
import ./helpers { at, frame_of, segment }
import ./street { bed, lamp, person }

// A straight frame unfolds into a level roof, as long as its span.
fn under_roofs(street: Street) -> Verdict {
  design = Design { frame: frame_of([at(500, 0)]), unfoldings: 3 }
  judge(canopy.open(design, street.spans) catch _ { panic("it's refused") }, street)
}

const roof = segment(4000, 3000, 8000, 3000)

test "one rain line past the edge is enough to wet someone" {
  people = [4350, 4330, 7650, 7670].map(x => person(:postman, x))
  expect under_roofs(Street { spans: [roof], people }).is_dry == [true, false, true, false]
}

test "a gap between two umbrellas wets whoever is under it" {
  people = [person(:postman, 8000)]
  expect under_roofs(Street { spans: [roof, segment(8020, 3000, 9000, 3000)], people }).is_won()
  expect not under_roofs(Street { spans: [roof, segment(8021, 3000, 9000, 3000)], people }).is_won()
}

test "a canopy has to be above someone's head" {
  people = [1150, 1151, 5000].map(floor => person(:postman, 6000, floor: floor))
  expect under_roofs(Street { spans: [roof], people }).is_dry == [true, false, false]
}

test "slanting rain gets at the feet of someone whose head is dry" {
  // The shelter starts at 5500 on the pavement, and at 4575 at the height of a postman's head.
  people = [5000, 5850].map(x => person(:postman, x))
  expect under_roofs(Street { wind: 5, spans: [roof], people }).is_dry == [false, true]
}

// The postman's box is from 5650 to 6350. Each wall is 2000 tall, and a roof runs from its top over
// his head. The wind blows from the wall's side.
test "a wall keeps slanting rain off someone, unless it's inside their box" {
  (wind, edge) = each((5, 5650), (-5, 6350), (3, 5650), (-3, 6350))
  inward = wind.sign()
  dry = [-300, -2, 20].map(offset => {
    x = edge + inward * offset
    spans = [segment(x, -100, x, 2000), segment(x, 2000, x + inward * 2000, 2000)]
    under_roofs(Street { wind, spans, people: [person(:postman, 6000)] }).is_won()
  })

  expect dry == [true, true, false]
}

// The shelter starts at 5680 on the pavement. The line before that lands at 5660, which is the very
// corner of the first postman's box.
test "a line that only touches someone's toes wets them" {
  spans = [segment(5180, 1000, 5600, 1000), segment(5000, 2000, 7000, 2000)]
  people = [6010, 6011].map(x => person(:postman, x))
  expect under_roofs(Street { wind: 5, spans, people }).is_dry == [false, true]
}

test "a bed is watered only if all of its rain gets to it" {
  beds = [bed(3000, 3990), bed(3000, 4000), bed(5000, 6000), bed(5000, 6000, floor: 3000)]
  expect under_roofs(Street { spans: [roof], beds }).is_watered == [true, false, false, true]
}

test "a lamp's post, arm and lantern can each be struck" {
  lamps = [
    lamp(6000, 2999),
    lamp(6000, 9000),
    lamp(8200, 3500),
    lamp(8200, 9000),
    lamp(3000, 3100, reach: 6000),
    lamp(3000, 3200, reach: 6000),
  ]
  expect under_roofs(Street { spans: [roof], lamps }).is_clear
    == [true, false, false, true, false, true]
}
