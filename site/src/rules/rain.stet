// Where the rain gets to. It falls along straight, parallel lines, which are numbered by where they
// would land: line n meets the pavement at n times `line_gap`.
import ./geometry { Area, Fraction, Point, Segment }

pub const line_gap = 20

// How far the rain moves to the right while it falls ten.
pub type Wind = Int where -5 <= it <= 5

// Every line that passes through a street is between these, in any wind.
pub const first_line = -350
pub const last_line = 1550

// For each line, from the first, the height at which it stops. That's 0 if it gets to the pavement.
pub type Shower { pub readonly wind: Wind, stops: List<Int> }
  claim @stops.size == last_line - first_line + 1

// Where the rain that passes through a point would land, in tenths of a millimeter.
fn landing(x: Int, y: Int, wind: Wind) -> Int { 10 * x + wind * y }

const landing_gap = 10 * line_gap

// Whether a segment lies across a rain line, at this height or above.
pub spec fn blocks(segment: Segment, wind: Wind, line: Int, height: Int) -> Bool {
  (from, to) = (segment.from, segment.to)

  // These say how far each end is to the right of the line.
  a = 10 * from.x + wind * from.y - 10 * line_gap * line
  b = 10 * to.x + wind * to.y - 10 * line_gap * line
  if a == 0 and b == 0 {
    from.y >= height or to.y >= height
  } else if a <= 0 <= b {
    from.y * b - to.y * a >= height * (b - a)
  } else {
    b <= 0 <= a and to.y * a - from.y * b >= height * (a - b)
  }
}

// Whether a point of a segment is on a rain line, at this height or above. The lines are 20 mm
// apart.
spec fn is_in_the_way(
  segment: Segment,
  along: Fraction,
  wind: Wind,
  line: Int,
  height: Int,
) -> Bool {
  (part, whole) = (along.part, along.whole)
  x = segment.from.x * whole + (segment.to.x - segment.from.x) * part
  y = segment.from.y * whole + (segment.to.y - segment.from.y) * part
  0 <= part <= whole
    and whole > 0
    and 10 * x + wind * y == 10 * 20 * line * whole
    and y >= height * whole
}

// The next two say that `blocks` means what it should. No rain gets through any point of a segment.
pub proof fn no_block_is_missed(
  segment: Segment,
  along: Fraction,
  wind: Wind,
  line: Int,
  height: Int,
) {
  require is_in_the_way(segment, along, wind, line, height)
  claim blocks(segment, wind, line, height)

  (from, to) = (segment.from, segment.to)
  a = 10 * from.x + wind * from.y - 200 * line
  b = 10 * to.x + wind * to.y - 200 * line
  crosses_high_enough(a, b, from.y - height, to.y - height, along.part, along.whole)
}

// The ends are `a` and `b` to the right of the line, and `p` and `q` above the height.
proof fn crosses_high_enough(a: Int, b: Int, p: Int, q: Int, part: Int, whole: Int) {
  require 0 <= part <= whole and whole > 0
  require a * whole + (b - a) * part == 0 and p * whole + (q - p) * part >= 0
  claim (a <= 0 <= b or b <= 0 <= a) and (p >= 0 or q >= 0)
  claim if a <= b { p * b - q * a >= 0 } else { p * b - q * a <= 0 }

  // Both sides are the point's height above `height`, scaled by `whole` and by `b - a`.
  prove (p * b - q * a) * whole == (p * whole + (q - p) * part) * (b - a)
}

// And no rain is stopped by thin air.
pub proof fn every_block_is_real(segment: Segment, wind: Wind, line: Int, height: Int) {
  require blocks(segment, wind, line, height)
  claim any along: Fraction { is_in_the_way(segment, along, wind, line, height) }

  a = (10 * segment.from.x + wind * segment.from.y - 200 * line).abs()
  b = (10 * segment.to.x + wind * segment.to.y - 200 * line).abs()
  along = if a + b > 0 {
    Fraction { part: a, whole: a + b }
  } else {
    Fraction { part: if segment.from.y >= height { 0 } else { 1 }, whole: 1 }
  }

  prove is_in_the_way(segment, along, wind, line, height)
}

pub fn Shower.over(segments: [Segment], wind: Wind) -> Shower {
  claim result.wind == wind
  claim every line in first_line..=last_line {
    every height in 1..=geometry.street_height {
      (result.stop(line) >= height)
        == (any segment in segments { blocks(segment, wind, line, height) })
    }
  }

  var stops = List.filled(last_line - first_line + 1, 0)
  for segment in segments { raise_stops(edit stops, segment, wind) }
  Shower { wind, stops }
}

fn raise_stops(edit stops: List<Int>, segment: Segment, wind: Wind) {
  require stops.size == last_line - first_line + 1
  claim stops.size == old stops.size
  claim every i in 0..stops.size {
    every height in 1..=geometry.street_height {
      (stops[i] >= height)
        == ((old stops)[i] >= height or blocks(segment, wind, first_line + i, height))
    }
  }

  a = landing(segment.from.x, segment.from.y, wind)
  b = landing(segment.to.x, segment.to.y, wind)
  (first, last) = lines_between(min(a, b), max(a, b))
  for line in max(first, first_line)..min(last, last_line) + 1 {
    // The lines before this one have been raised, and the rest are as they were.
    invariant stops.size == old stops.size
    invariant every i in 0..stops.size {
      every height in 1..=geometry.street_height {
        (stops[i] >= height)
          == ((old stops)[i] >= height
            or (first_line + i < line and blocks(segment, wind, first_line + i, height)))
      }
    }

    stops[line - first_line] = max(stops[line - first_line], crossing(segment, wind, line))
  }
}

// The first and the last line that land between two places.
fn lines_between(left: Int, right: Int) -> (Int, Int) {
  (left.ceil_div(landing_gap), right.floor_div(landing_gap))
}

// The height at which a line meets a segment that lies across it, rounded down.
fn crossing(segment: Segment, wind: Wind, line: Int) -> Int {
  proved require blocks(segment, wind, line, min(segment.from.y, segment.to.y))
  claim every height: Int { (result >= height) == blocks(segment, wind, line, height) }

  (from, to) = (segment.from, segment.to)
  a = landing(from.x, from.y, wind) - line * landing_gap
  b = landing(to.x, to.y, wind) - line * landing_gap
  if a == b {
    max(from.y, to.y)
  } else {
    (from.y * b.abs() + to.y * a.abs()).floor_div((b - a).abs())
  }
}

pub fn Shower.stop(self, line: Int) -> Int {
  require first_line <= line <= last_line

  @stops[line - first_line]
}

// The point of a line that's at this height.
pub fn point_on(line: Int, height: Int, wind: Wind) -> Point {
  Point { x: line * line_gap - wind * height / 10, y: height }
}

// Whether a line would pass through an area, by its top or by its side, if nothing were in the way.
pub spec fn aims_at(line: Int, wind: Wind, area: Area) -> Bool {
  // These are where the line is at the area's top and at its bottom, in tenths of a millimeter.
  enters = 10 * line_gap * line - wind * area.top
  leaves = 10 * line_gap * line - wind * area.bottom
  max(enters, leaves) >= 10 * area.left and min(enters, leaves) <= 10 * area.right
}

// The first and the last line that would pass through an area.
pub fn lines_at(area: Area, wind: Wind) -> (Int, Int) {
  claim every line: Int { (result.0 <= line <= result.1) == aims_at(line, wind, area) }
  claim first_line <= result.0 and result.1 <= last_line

  lines_between(
    min(landing(area.left, area.bottom, wind), landing(area.left, area.top, wind)),
    max(landing(area.right, area.bottom, wind), landing(area.right, area.top, wind)),
  )
}

// Whether a line that's aimed at an area has yet to get into it at this height, or only just
// touches it. It's still overhead, or still to windward.
pub spec fn is_short_of(line: Int, wind: Wind, area: Area, height: Int) -> Bool {
  x = 10 * line_gap * line - wind * height
  height >= area.top or (wind > 0 and x <= 10 * area.left) or (wind < 0 and x >= 10 * area.right)
}

// Whether a line's point at `part / whole` millimeters up is in an area, and is above a height.
spec fn is_in_above(line: Int, wind: Wind, area: Area, up: Fraction, height: Int) -> Bool {
  (part, whole) = (up.part, up.whole)
  whole > 0
    and part > height * whole
    and area.bottom * whole <= part <= area.top * whole
    and 10 * area.left * whole <= 10 * 20 * line * whole - wind * part <= 10 * area.right * whole
}

// The next two say that `is_short_of` means what it should. Such a line hasn't been in the area.
pub proof fn no_wetting_is_missed(line: Int, wind: Wind, area: Area, up: Fraction, height: Int) {
  require is_short_of(line, wind, area, height)
  claim not is_in_above(line, wind, area, up, height)
}

// And any other has.
pub proof fn every_wetting_is_real(line: Int, wind: Wind, area: Area, height: Int) {
  require aims_at(line, wind, area) and not is_short_of(line, wind, area, height)
  claim any up: Fraction { is_in_above(line, wind, area, up, height) }

  x = 200 * line - wind * area.top
  up = if x < 10 * area.left {
    Fraction { part: 200 * line - 10 * area.left, whole: wind }
  } else if x > 10 * area.right {
    Fraction { part: 10 * area.right - 200 * line, whole: -wind }
  } else {
    Fraction { part: area.top, whole: 1 }
  }

  prove is_in_above(line, wind, area, up, height)
}

// The lowest that a line can be stopped without getting into an area. It's never 0, since that's
// the stop of a line that nothing blocks.
fn first_touch(line: Int, wind: Wind, area: Area) -> Int {
  claim 1 <= result <= area.top
  claim every height in 1..=area.top { (height >= result) == is_short_of(line, wind, area, height) }

  if wind == 0 { return area.top }
  side = if wind > 0 { area.left } else { area.right }
  (10 * (line * line_gap - side) * wind.sign()).ceil_div(wind.abs()).clamp(1, area.top)
}

// Whether a line that's aimed at an area gets into it.
pub fn Shower.reaches(self, line: Int, area: Area) -> Bool {
  claim result == not any height in 1..=area.top {
    is_short_of(line, @wind, area, height) and @stop(line) >= height
  }

  @stop(line) < first_touch(line, @wind, area)
}
