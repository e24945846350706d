// Points and segments. They're whole numbers, so that every comparison in the rules is exact.

// In a street, x is millimeters from its left end, and y is millimeters above the pavement.
pub data Point { x: Int, y: Int }
pub data Segment { from: Point, to: Point }

pub fn squared_distance(a: Point, b: Point) -> Int {
  (b.x - a.x) * (b.x - a.x) + (b.y - a.y) * (b.y - a.y)
}

pub fn Point.plus(self, step: Point) -> Point { Point { x: @x + step.x, y: @y + step.y } }

// The point that's a fraction of the way from here to another.
pub fn Point.toward(self, other: Point, fraction: F64) -> Point {
  Point { x: @x + part_of(other.x - @x, fraction), y: @y + part_of(other.y - @y, fraction) }
}

// No distance in a street or a frame is too long for these claims.
fn part_of(distance: Int, fraction: F64) -> Int {
  claim if distance.abs() <= 100_000 and fraction == 1.0 { result == distance }
  claim if distance.abs() <= 100_000 and fraction == 0.5 { (2 * result - distance).abs() <= 1 }

  (F64(distance) * fraction).round().to_int_clamped()
}

pub fn Segment.middle(self) -> Point {
  Point { x: (@from.x + @to.x) / 2, y: (@from.y + @to.y) / 2 }
}

pub const street_width = 24_000
pub const street_height = 14_000

// An upright rectangle in a street, edges included.
pub data Area { left: Int, right: Int, bottom: Int, top: Int }
  where 0 <= left < right <= street_width and 0 <= bottom <= top <= street_height and top > 0

pub fn Area.middle(self) -> Int { (@left + @right) / 2 }

// A segment misses an area only if it's wholly to one side of it, or if all four of the area's
// corners are on one side of the segment's line.
pub fn Segment.touches(self, area: Area) -> Bool {
  if max(@from.x, @to.x) < area.left or min(@from.x, @to.x) > area.right { return false }
  if max(@from.y, @to.y) < area.bottom or min(@from.y, @to.y) > area.top { return false }

  (a, b) = (@side_of(area.left, area.bottom), @side_of(area.left, area.top))
  (c, d) = (@side_of(area.right, area.bottom), @side_of(area.right, area.top))
  min(min(a, b), min(c, d)) <= 0 <= max(max(a, b), max(c, d))
}

// This is positive to the left of the segment's line, and negative to its right.
fn Segment.side_of(self, x: Int, y: Int) -> Int {
  (@to.x - @from.x) * (y - @from.y) - (@to.y - @from.y) * (x - @from.x)
}

// If any point of a segment is in an area, then it's found to touch. The point is `part / whole` of
// the way along.
pub proof fn no_touch_is_missed(segment: Segment, area: Area, part: Int, whole: Int) {
  spec x = segment.from.x * whole + (segment.to.x - segment.from.x) * part
  spec y = segment.from.y * whole + (segment.to.y - segment.from.y) * part

  require 0 <= part <= whole and whole > 0
  require area.left * whole <= x <= area.right * whole
  require area.bottom * whole <= y <= area.top * whole

  claim segment.touches(area)
}

// The point that's `part / whole` of the way along a segment.
pub spec data Fraction { part: Int, whole: Int }

// Whether a coordinate that runs from one value to another is from `low` to `high` at that point.
spec fn is_between(from: Int, to: Int, along: Fraction, low: Int, high: Int) -> Bool {
  low * along.whole <= from * along.whole + (to - from) * along.part <= high * along.whole
}

spec fn is_in_area(segment: Segment, along: Fraction, area: Area) -> Bool {
  0 <= along.part <= along.whole
    and along.whole > 0
    and is_between(segment.from.x, segment.to.x, along, area.left, area.right)
    and is_between(segment.from.y, segment.to.y, along, area.bottom, area.top)
}

// A near miss never counts. If a segment is found to touch an area, one of its points is in it.
pub proof fn every_touch_is_real(segment: Segment, area: Area) {
  require segment.touches(area)
  claim any along: Fraction { is_in_area(segment, along, area) }

  // This mirrors the segment so that it runs up and to the right, from the origin.
  (from, to) = (segment.from, segment.to)
  (run, rise) = ((to.x - from.x).abs(), (to.y - from.y).abs())
  (left, right) = if from.x <= to.x {
    (area.left - from.x, area.right - from.x)
  } else {
    (from.x - area.right, from.x - area.left)
  }

  (bottom, top) = if from.y <= to.y {
    (area.bottom - from.y, area.top - from.y)
  } else {
    (from.y - area.top, from.y - area.bottom)
  }

  prove left * rise <= top * run and bottom * run <= right * rise
  along = entry(run, rise, left, right, bottom, top)
  prove is_in_area(segment, along, area)
}

// Where a segment from the origin gets into a rectangle.
spec fn entry(run: Int, rise: Int, left: Int, right: Int, bottom: Int, top: Int) -> Fraction {
  require 0 <= run and left <= run and left <= right and 0 <= right
  require 0 <= rise and bottom <= rise and bottom <= top and 0 <= top
  require left * rise <= top * run and bottom * run <= right * rise
  claim 0 <= result.part <= result.whole and result.whole > 0
  claim left * result.whole <= run * result.part <= right * result.whole
  claim bottom * result.whole <= rise * result.part <= top * result.whole

  if left > 0 and bottom * run <= left * rise {
    Fraction { part: left, whole: run }
  } else if bottom > 0 {
    Fraction { part: bottom, whole: rise }
  } else {
    Fraction { part: 0, whole: 1 }
  }
}
