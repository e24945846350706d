import ./helpers { at, segment }

test "straight rain stops at the highest segment over it" {
  shower = Shower.over([segment(1000, 2000, 2000, 3000), segment(3000, 2400, 1200, 2400)], 0)
  expect [49, 50, 65, 80, 100, 101, 150, 151].map(line => shower.stop(line))
    == [0, 2000, 2400, 2600, 3000, 2400, 2400, 0]
}

test "wind carries the shelter downwind" {
  roof = [segment(1000, 2000, 2000, 2000)]
  expect [99, 100, 150, 151].map(line => Shower.over(roof, 5).stop(line)) == [0, 2000, 2000, 0]
  expect [-1, 0, 50, 51].map(line => Shower.over(roof, -5).stop(line)) == [0, 2000, 2000, 0]
  expect point_on(100, 2000, 5) == at(1000, 2000)
}

test "a segment that runs along a line stops it at its top" {
  expect Shower.over([segment(1000, 500, 1000, 900)], 0).stop(50) == 900
}

test "a segment under the pavement or far from the street stops nothing" {
  shower = Shower.over([segment(0, -10, 900, -10), segment(50_000, 10, 60_000, 10)], 0)
  expect every line in first_line..=last_line { shower.stop(line) == 0 }
}

// Line 60 meets a side of the area at a height of 666 and two thirds, in either wind.
test "rounding never stops a line that has got into an area" {
  wind = each(3, -3)
  area = Area { left: 1000, right: 1400, bottom: 0, top: 2000 }
  reached = [666, 667].map(y => Shower.over([segment(0, y, 3000, y)], wind).reaches(60, area))
  expect reached == [true, false]
}

test "slanting rain aims at an area's side as well as its top" {
  area = Area { left: 1000, right: 1400, bottom: 0, top: 2000 }
  expect lines_at(area, 0) == (50, 70)
  expect lines_at(area, 3) == (50, 100)
  expect lines_at(area, -3) == (20, 70)
}
