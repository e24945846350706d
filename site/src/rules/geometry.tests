import ./helpers { segment }

const square = Area { left: 10, right: 20, bottom: 10, top: 20 }

test "a segment touches an area that it crosses, grazes or lies in" {
  expect segment(0, 15, 30, 15).touches(square)
  expect segment(0, 10, 20, 30).touches(square)
  expect segment(12, 12, 13, 13).touches(square)
  expect segment(15, 15, 15, 15).touches(square)
}

test "a segment misses an area that it passes or stops short of" {
  expect not segment(0, 11, 20, 31).touches(square)
  expect not segment(0, 15, 9, 15).touches(square)
}

type Near = Int where 5 <= it <= 25

// A segment that touches the square has an end in it, or else crosses an edge. It does that after a
// whole number of steps, if its run and its rise both divide the number of steps.
test "touching agrees with walking along the segment" (x1: Near, y1: Near, x2: Near, y2: Near) {
  steps = max((x2 - x1).abs(), 1) * max((y2 - y1).abs(), 1)
  is_entered = any step in 0..=steps {
    10 * steps <= x1 * steps + (x2 - x1) * step <= 20 * steps
      and 10 * steps <= y1 * steps + (y2 - y1) * step <= 20 * steps
  }

  expect segment(x1, y1, x2, y2).touches(square) == is_entered
}
