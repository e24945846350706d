// Where a corner can go without stretching either of its segments past the longest that's allowed.
import ./frame { longest_segment }
import ./geometry { Point, squared_distance }

// The nearest place that's in range of both neighbors, so that a corner slides along its limit.
pub fn nearest_between(wanted: Point, before: Point, after: Point) -> Point {
  claim if is_in_range(wanted, before) and is_in_range(wanted, after) { result == wanted }

  places = [
    tethered(wanted, before),
    tethered(wanted, after),
    apex(before, after),
    apex(after, before),
  ]

  // No other place is as near as the one that's wanted.
  prove every it in places { (squared_distance(it, wanted) <= 0) == (it == wanted) }
  prove if is_in_range(wanted, before) { places[0] == wanted }
  places
      .filter(it => is_in_range(it, before) and is_in_range(it, after))
      .min_by(it => squared_distance(it, wanted))
    else wanted
}

fn is_in_range(a: Point, b: Point) -> Bool {
  squared_distance(a, b) <= longest_segment * longest_segment
}

// This is just short of the limit, so that rounding doesn't take a corner past it.
const full_stretch = F64(longest_segment - 1)

fn tethered(point: Point, anchor: Point) -> Point {
  if is_in_range(point, anchor) { return point }
  anchor.toward(point, full_stretch / F64(squared_distance(point, anchor)).sqrt())
}

// The place at full stretch from both points, on the left of the line from one to the other.
fn apex(from: Point, to: Point) -> Point {
  if from == to { return from }
  height = max(full_stretch * full_stretch / F64(squared_distance(from, to)) - 0.25, 0.0).sqrt()
  middle = from.toward(to, 0.5)
  middle.toward(Point { x: middle.x - (to.y - from.y), y: middle.y + (to.x - from.x) }, height)
}
