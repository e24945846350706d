// The changes that a player can make to a frame. They only propose corners, and `Frame.through`
// decides whether those make a frame.
import ./frame { Frame, longest_segment, make_a_frame, place }
import ./geometry { Point, Segment, squared_distance, street_height, street_width }

// A corner is kept this far inside the picture, so that it can always be picked up again.
const margin = 150

fn is_in_reach(corner: Point, span: Segment) -> Bool {
  point = place(corner, span)
  margin <= point.x <= street_width - margin and margin <= point.y <= street_height - margin
}

// The claims say this in their own numbers, so that a slip in the code can't change them too.
spec fn is_well_inside(point: Point) -> Bool {
  min(point.x, 24_000 - point.x) >= 150 and min(point.y, 14_000 - point.y) >= 150
}

// A design is only read back from storage if it fits, so no change here may take that away.
pub fn fits(shape: Frame, span: Segment) -> Bool {
  claim result == (every corner in shape.corners() { is_well_inside(place(corner, span)) })

  shape.corners().all(corner => is_in_reach(corner, span))
}

// The corner that `place` would put at this point.
pub fn locate(point: Point, span: Segment) -> Point {
  claim is_located(result, point, span)

  (run, rise) = (span.to.x - span.from.x, span.to.y - span.from.y)
  (x, y) = (point.x - span.from.x, point.y - span.from.y)
  squared = squared_distance(span.from, span.to)
  Point {
    x: ((x * run + y * rise) * frame.width + squared / 2).floor_div(squared),
    y: ((y * run - x * rise) * frame.width + squared / 2).floor_div(squared),
  }
}

// Whether a corner is the nearest to a point, to half a thousandth along the span and across it.
spec fn is_located(corner: Point, point: Point, span: Segment) -> Bool {
  (run, rise) = (span.to.x - span.from.x, span.to.y - span.from.y)

  // These say how far the point is from the corner's exact place, in thousandths of a millimeter.
  x = 1000 * (point.x - span.from.x) - (corner.x * run - corner.y * rise)
  y = 1000 * (point.y - span.from.y) - (corner.x * rise + corner.y * run)
  2 * max((x * run + y * rise).abs(), (y * run - x * rise).abs()) <= run * run + rise * rise
}

// Moves a corner as near to a point in the street as it can go.
pub fn moved(shape: Frame, corner: Int, toward: Point, span: Segment) -> Frame {
  require 0 <= corner < shape.corners().size
  claim result.points.size == shape.points.size
  claim every i, other in shape.corners() { i == corner or result.corners()[i] == other }
  claim if fits(shape, span) { fits(result, span) }

  // It goes just where it's asked to, if that's in reach and leaves a frame.
  spec asked = locate(toward, span)
  spec asked_corners = shape.corners()[..corner] + [asked] + shape.corners()[corner + 1..]
  spec is_allowed =
    is_well_inside(toward) and is_well_inside(place(asked, span)) and make_a_frame(asked_corners)
  claim if is_allowed { result.corners()[corner] == asked }

  wanted = nearest_in_reach(toward, span)
  target = nearest_between(wanted, shape.points[corner], shape.points[corner + 2])

  // Both places are near the corner before, so a whole step from one to the other is exact.
  proof if is_allowed {
    points = [frame.left_tip] + asked_corners + [frame.right_tip]
    frame.neighbors_are_near(shape.points, corner)
    frame.neighbors_are_near(points, corner)
  }

  // If that place still won't do, this backs off toward where the corner was.
  for percent in reverse 1..101 {
    invariant percent == 101 or not is_allowed

    var corners = shape.corners().list()
    corners[corner] = corners[corner].toward(target, F64(percent) / 100.0)
    prove if is_allowed { F64(percent) / 100.0 == 1.0 }
    prove if is_allowed { corners[corner] == asked }
    if not is_in_reach(corners[corner], span) { continue }
    if Frame.through(corners) is some(bent) { return bent }
  }

  shape
}

// The picture's edge never stops a corner short of its place in a hint. Any frame that fits can be
// one.
pub proof fn any_hint_can_be_traced(shape: Frame, corner: Int, hint: Frame, span: Segment) {
  require is_an_umbrella(span) and fits(hint, span)
  require 0 <= corner < shape.corners().size == hint.corners().size
  require hint.corners()
    == shape.corners()[..corner] + [hint.corners()[corner]] + shape.corners()[corner + 1..]

  spec circle = place(hint.corners()[corner], span)
  claim if locate(circle, span) returns _ {
    if moved(shape, corner, circle, span) returns traced { traced.corners() == hint.corners() }
  }

  proof frame.stays_in_reach(hint.points, corner + 1)
  proof locate_undoes_place(hint.corners()[corner], span)
}

// The workshop's limits for an umbrella, which every street keeps.
spec fn is_an_umbrella(span: Segment) -> Bool {
  0 <= span.from.x <= span.to.x - 1500
    and span.to.x <= 24_000
    and 0 <= span.from.y <= 14_000
    and 0 <= span.to.y <= 14_000
}

// Rounding to the millimeter moves a corner by less than half a thousandth of such a span.
proof fn locate_undoes_place(corner: Point, span: Segment) {
  require is_an_umbrella(span) and corner.x.abs() <= 6000 and corner.y.abs() <= 6000
  claim if locate(place(corner, span), span) returns found { found == corner }

  (run, rise) = (span.to.x - span.from.x, span.to.y - span.from.y)
  point = place(corner, span)
  x = 1000 * (point.x - span.from.x) - (corner.x * run - corner.y * rise)
  y = 1000 * (point.y - span.from.y) - (corner.x * rise + corner.y * run)
  proof error_is_small(x, y, run, rise)
  proof error_is_small(y, -x, run, rise)
  squared = run * run + rise * rise
  proof rounds_to(corner.x, x * run + y * rise, squared)
  proof rounds_to(corner.y, y * run - x * rise, squared)
}

proof fn error_is_small(x: Int, y: Int, run: Int, rise: Int) {
  require x.abs() <= 500 and y.abs() <= 500 and run >= 1500
  claim 2 * (x * run + y * rise).abs() < run * run + rise * rise
}

proof fn rounds_to(whole: Int, error: Int, divisor: Int) {
  require 2 * error.abs() < divisor
  claim (whole * divisor + error + divisor / 2).floor_div(divisor) == whole
}

// The corner that's nearest to a point, of those that are in reach.
fn nearest_in_reach(point: Point, span: Segment) -> Point {
  inside = Point {
    x: point.x.clamp(margin, street_width - margin),
    y: point.y.clamp(margin, street_height - margin),
  }

  rounded = locate(inside, span)
  if is_in_reach(rounded, span) { return rounded }

  // Rounding has taken it past the edge. Even in the picture's corner, and at any tilt, there's a
  // place that's in reach within two steps.
  List
      .filled_by(25, i => rounded.plus(Point { x: i % 5 - 2, y: i / 5 - 2 }))
      .filter(it => is_in_reach(it, span))
      .min_by(it => squared_distance(place(it, span), inside))
    else panic("some place is in reach")
}

// The nearest place that's in range of both neighbors, so that a corner slides along its limit.
fn nearest_between(wanted: Point, before: Point, after: Point) -> Point {
  claim if is_in_range(wanted, before) and is_in_range(wanted, after) { result == wanted }

  places = [
    tethered(wanted, before),
    tethered(wanted, after),
    apex(before, after),
    apex(after, before),
  ]

  // No other place is as near as the one that's wanted.
  prove every it in places { (squared_distance(it, wanted) <= 0) == (it == wanted) }
  prove if is_in_range(wanted, before) { places[0] == wanted }
  places
      .filter(it => is_in_range(it, before) and is_in_range(it, after))
      .min_by(it => squared_distance(it, wanted))
    else wanted
}

fn is_in_range(a: Point, b: Point) -> Bool {
  squared_distance(a, b) <= longest_segment * longest_segment
}

// This is just short of the limit, so that rounding doesn't take a corner past it.
const full_stretch = F64(longest_segment - 1)

fn tethered(point: Point, anchor: Point) -> Point {
  if is_in_range(point, anchor) { return point }
  anchor.toward(point, full_stretch / F64(squared_distance(point, anchor)).sqrt())
}

// The place at full stretch from both points, on the left of the line from one to the other.
fn apex(from: Point, to: Point) -> Point {
  if from == to { return from }
  height = max(full_stretch * full_stretch / F64(squared_distance(from, to)) - 0.25, 0.0).sqrt()
  middle = from.toward(to, 0.5)
  middle.toward(Point { x: middle.x - (to.y - from.y), y: middle.y + (to.x - from.x) }, height)
}

// Adds a corner in the middle of a segment. The new corner has that segment's index.
pub fn split(shape: Frame, segment: Int, span: Segment) -> Frame? {
  require 0 <= segment < shape.segment_count()

  spec middle = shape.points[segment].toward(shape.points[segment + 1], 0.5)
  spec asked = shape.corners()[..segment] + [middle] + shape.corners()[segment..]
  claim (result is not none)
    == (make_a_frame(asked) and every corner in asked { is_well_inside(place(corner, span)) })
  claim if result is some(longer) { longer.corners()[segment] == middle }
  claim if result is some(longer) {
    longer.corners()[..segment] + longer.corners()[segment + 1..] == shape.corners()
      and fits(longer, span)
  }

  var corners = shape.corners().list()
  corners.insert(segment, shape.points[segment].toward(shape.points[segment + 1], 0.5))
  longer = try Frame.through(corners)
  if fits(longer, span) { longer } else { none }
}

pub fn without(shape: Frame, corner: Int) -> Frame? {
  require 0 <= corner < shape.corners().size
  claim (result is not none)
    == make_a_frame(shape.corners()[..corner] + shape.corners()[corner + 1..])
  claim if result is some(shorter) {
    shorter.corners() == shape.corners()[..corner] + shape.corners()[corner + 1..]
      and every span: Segment {
        if fits(shape, span) { fits(shorter, span) }
      }
  }

  var corners = shape.corners().list()
  _ = corners.remove(corner)
  Frame.through(corners)
}

// The index of the one corner that a frame has gained, if nothing else about it has changed.
pub fn added_corner(before: Frame, after: Frame) -> Int? {
  corners = after.corners()
  List
    .filled_by(corners.size, i => i)
    .first_where(i => corners[..i] + corners[i + 1..] == before.corners())
}

// The longest segment that has room for a new corner.
pub fn segment_to_split(shape: Frame, span: Segment) -> Int? {
  claim (result is none) == (every i in 0..shape.segment_count() { split(shape, i, span) is none })
  claim if result is some(i) {
    0 <= i < shape.segment_count() and split(shape, i, span) is not none
  }

  List
    .filled_by(shape.segment_count(), i => i)
    .filter(i => split(shape, i, span) is not none)
    .max_by(i => squared_distance(shape.points[i], shape.points[i + 1]))
}

// Why a frame can't be evened up.
pub type Snag = no_frame | out_of_reach

// Makes the second half of a frame the mirror image of its first.
pub fn evened(shape: Frame, span: Segment) -> Frame {
  spec asked = even_corners(shape.corners())
  claim succeeds
    == (make_a_frame(asked) and every corner in asked { is_well_inside(place(corner, span)) })
  claim if succeeds { result.corners() == asked }

  // It ends up exactly even, and the player loses neither the first half nor their reach.
  claim if succeeds {
    is_even(result) and result.points.size == shape.points.size and fits(result, span)
  }

  claim if succeeds {
    every i in 0..shape.points.size / 2 { result.points[i] == shape.points[i] }
  }

  // So a second press changes nothing.
  claim if is_even(shape) and fits(shape, span) { succeeds and result == shape }

  var corners = shape.corners().list()
  (half, last) = (corners.size / 2, corners.size - 1)
  for i in 0..half {
    corners[last - i] = Point { x: frame.width - corners[i].x, y: corners[i].y }
  }

  if corners.size % 2 == 1 { corners[half].x = frame.width / 2 }
  even = Frame.through(corners) else fail Snag.no_frame
  if not fits(even, span) { fail Snag.out_of_reach }
  even
}

// Each corner has a twin, which is as far along the rib from the other tip.
spec fn even_corners(corners: [Point]) -> [Point] {
  range_list(0, corners.size).map(i => {
    twin = corners.size - 1 - i
    if i < twin {
      corners[i]
    } else if i == twin {
      Point { x: 500, y: corners[i].y }
    } else {
      Point { x: 1000 - corners[twin].x, y: corners[twin].y }
    }
  })
}

// Whether a frame is its own mirror image.
spec fn is_even(shape: Frame) -> Bool {
  every i, point in shape.points {
    twin = shape.points[shape.points.size - 1 - i]
    point.x + twin.x == 1000 and point.y == twin.y
  }
}
