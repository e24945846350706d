// The changes that a player can make to a frame. They only propose corners, and `Frame.through`
// decides whether those make a frame.
import ./frame { Frame, longest_segment, make_a_frame, place }
import ./geometry { Point, Segment, squared_distance, street_height, street_width }

// A corner is kept this far inside the picture, so that it can always be picked up again.
const margin = 150

fn is_in_reach(bend: Point, span: Segment) -> Bool {
  point = place(bend, span)
  margin <= point.x <= street_width - margin and margin <= point.y <= street_height - margin
}

// The claims say this in their own numbers, so that a slip in the code can't change them too.
spec fn is_well_inside(point: Point) -> Bool {
  min(point.x, 24_000 - point.x) >= 150 and min(point.y, 14_000 - point.y) >= 150
}

// A design is only read back from storage if it fits, so no change here may take that away.
pub fn fits(shape: Frame, span: Segment) -> Bool {
  claim result == (every bend in shape.bends() { is_well_inside(place(bend, span)) })

  shape.bends().all(bend => is_in_reach(bend, span))
}

// The corner that `place` would put at this point.
pub fn locate(point: Point, span: Segment) -> Point {
  claim is_located(result, point, span)

  (run, rise) = (span.to.x - span.from.x, span.to.y - span.from.y)
  (x, y) = (point.x - span.from.x, point.y - span.from.y)
  squared = squared_distance(span.from, span.to)
  Point {
    x: ((x * run + y * rise) * frame.width + squared / 2).floor_div(squared),
    y: ((y * run - x * rise) * frame.width + squared / 2).floor_div(squared),
  }
}

// Whether a corner is the nearest to a point, to half a thousandth along the span and across it.
spec fn is_located(corner: Point, point: Point, span: Segment) -> Bool {
  (run, rise) = (span.to.x - span.from.x, span.to.y - span.from.y)

  // These say how far the point is from the corner's exact place, in thousandths of a millimeter.
  x = 1000 * (point.x - span.from.x) - (corner.x * run - corner.y * rise)
  y = 1000 * (point.y - span.from.y) - (corner.x * rise + corner.y * run)
  2 * max((x * run + y * rise).abs(), (y * run - x * rise).abs()) <= run * run + rise * rise
}

// Moves a bend as near to a point in the street as it can go.
pub fn moved(shape: Frame, bend: Int, toward: Point, span: Segment) -> Frame {
  require 0 <= bend < shape.bends().size
  claim result.corners.size == shape.corners.size
  claim every i, other in shape.bends() { i == bend or result.bends()[i] == other }
  claim if fits(shape, span) { fits(result, span) }

  // It goes just where it's asked to, if that's in reach and leaves a frame.
  spec asked = locate(toward, span)
  spec asked_bends = shape.bends()[..bend] + [asked] + shape.bends()[bend + 1..]
  spec is_allowed =
    is_well_inside(toward) and is_well_inside(place(asked, span)) and make_a_frame(asked_bends)
  claim if is_allowed { result.bends()[bend] == asked }

  wanted = nearest_in_reach(toward, span)
  target = nearest_between(wanted, shape.corners[bend], shape.corners[bend + 2])

  // Both places are near the corner before, so a whole step from one to the other is exact.
  proof if is_allowed {
    corners = [frame.left_tip] + asked_bends + [frame.right_tip]
    frame.neighbors_are_near(shape.corners, bend)
    frame.neighbors_are_near(corners, bend)
  }

  // If that place still won't do, this backs off toward where the bend was.
  for percent in reverse 1..101 {
    invariant percent == 101 or not is_allowed

    var bends = shape.bends().list()
    bends[bend] = bends[bend].toward(target, F64(percent) / 100.0)
    prove if is_allowed { F64(percent) / 100.0 == 1.0 }
    prove if is_allowed { bends[bend] == asked }
    if not is_in_reach(bends[bend], span) { continue }
    if Frame.through(bends) is some(bent) { return bent }
  }

  shape
}

// The picture's edge never stops a corner short of its place in a hint. Any frame that fits can be
// one.
pub proof fn any_hint_can_be_traced(shape: Frame, bend: Int, hint: Frame, span: Segment) {
  require is_an_umbrella(span) and fits(hint, span)
  require 0 <= bend < shape.bends().size == hint.bends().size
  require hint.bends() == shape.bends()[..bend] + [hint.bends()[bend]] + shape.bends()[bend + 1..]

  spec circle = place(hint.bends()[bend], span)
  claim if locate(circle, span) returns _ {
    if moved(shape, bend, circle, span) returns traced { traced.bends() == hint.bends() }
  }

  proof frame.stays_in_reach(hint.corners, bend + 1)
  proof locate_undoes_place(hint.bends()[bend], span)
}

// The workshop's limits for an umbrella, which every street keeps.
spec fn is_an_umbrella(span: Segment) -> Bool {
  0 <= span.from.x <= span.to.x - 1500
    and span.to.x <= 24_000
    and 0 <= span.from.y <= 14_000
    and 0 <= span.to.y <= 14_000
}

// Rounding to the millimeter moves a corner by less than half a thousandth of such a span.
proof fn locate_undoes_place(corner: Point, span: Segment) {
  require is_an_umbrella(span) and corner.x.abs() <= 6000 and corner.y.abs() <= 6000
  claim if locate(place(corner, span), span) returns found { found == corner }

  (run, rise) = (span.to.x - span.from.x, span.to.y - span.from.y)
  point = place(corner, span)
  x = 1000 * (point.x - span.from.x) - (corner.x * run - corner.y * rise)
  y = 1000 * (point.y - span.from.y) - (corner.x * rise + corner.y * run)
  proof error_is_small(x, y, run, rise)
  proof error_is_small(y, -x, run, rise)
  squared = run * run + rise * rise
  proof rounds_to(corner.x, x * run + y * rise, squared)
  proof rounds_to(corner.y, y * run - x * rise, squared)
}

proof fn error_is_small(x: Int, y: Int, run: Int, rise: Int) {
  require x.abs() <= 500 and y.abs() <= 500 and run >= 1500
  claim 2 * (x * run + y * rise).abs() < run * run + rise * rise
}

proof fn rounds_to(whole: Int, error: Int, divisor: Int) {
  require 2 * error.abs() < divisor
  claim (whole * divisor + error + divisor / 2).floor_div(divisor) == whole
}

// The corner that's nearest to a point, of those that are in reach.
fn nearest_in_reach(point: Point, span: Segment) -> Point {
  inside = Point {
    x: point.x.clamp(margin, street_width - margin),
    y: point.y.clamp(margin, street_height - margin),
  }

  rounded = locate(inside, span)
  if is_in_reach(rounded, span) { return rounded }

  // Rounding has taken it past the edge. Even in the picture's corner, and at any tilt, there's a
  // place that's in reach within two steps.
  List
      .filled_by(25, i => rounded.plus(Point { x: i % 5 - 2, y: i / 5 - 2 }))
      .filter(it => is_in_reach(it, span))
      .min_by(it => squared_distance(place(it, span), inside))
    else panic("some place is in reach")
}

// The nearest place that's in range of both neighbors, so that a bend slides along its limit.
fn nearest_between(wanted: Point, before: Point, after: Point) -> Point {
  claim if is_in_range(wanted, before) and is_in_range(wanted, after) { result == wanted }

  places = [
    tethered(wanted, before),
    tethered(wanted, after),
    apex(before, after),
    apex(after, before),
  ]

  // No other place is as near as the one that's wanted.
  prove every it in places { (squared_distance(it, wanted) <= 0) == (it == wanted) }
  prove if is_in_range(wanted, before) { places[0] == wanted }
  places
      .filter(it => is_in_range(it, before) and is_in_range(it, after))
      .min_by(it => squared_distance(it, wanted))
    else wanted
}

fn is_in_range(a: Point, b: Point) -> Bool {
  squared_distance(a, b) <= longest_segment * longest_segment
}

// This is just short of the limit, so that rounding doesn't take a bend past it.
const full_stretch = F64(longest_segment - 1)

fn tethered(point: Point, anchor: Point) -> Point {
  if is_in_range(point, anchor) { return point }
  anchor.toward(point, full_stretch / F64(squared_distance(point, anchor)).sqrt())
}

// The place at full stretch from both points, on the left of the line from one to the other.
fn apex(from: Point, to: Point) -> Point {
  if from == to { return from }
  height = max(full_stretch * full_stretch / F64(squared_distance(from, to)) - 0.25, 0.0).sqrt()
  middle = from.toward(to, 0.5)
  middle.toward(Point { x: middle.x - (to.y - from.y), y: middle.y + (to.x - from.x) }, height)
}

// Adds a bend in the middle of a segment. The new bend has that segment's index.
pub fn split(shape: Frame, segment: Int, span: Segment) -> Frame? {
  require 0 <= segment < shape.segment_count()

  spec middle = shape.corners[segment].toward(shape.corners[segment + 1], 0.5)
  spec asked = shape.bends()[..segment] + [middle] + shape.bends()[segment..]
  claim (result is not none)
    == (make_a_frame(asked) and every bend in asked { is_well_inside(place(bend, span)) })
  claim if result is some(longer) { longer.bends()[segment] == middle }
  claim if result is some(longer) {
    longer.bends()[..segment] + longer.bends()[segment + 1..] == shape.bends()
      and fits(longer, span)
  }

  var bends = shape.bends().list()
  bends.insert(segment, shape.corners[segment].toward(shape.corners[segment + 1], 0.5))
  longer = try Frame.through(bends)
  if fits(longer, span) { longer } else { none }
}

pub fn without(shape: Frame, bend: Int) -> Frame? {
  require 0 <= bend < shape.bends().size
  claim (result is not none) == make_a_frame(shape.bends()[..bend] + shape.bends()[bend + 1..])
  claim if result is some(shorter) {
    shorter.bends() == shape.bends()[..bend] + shape.bends()[bend + 1..] and every span: Segment {
      if fits(shape, span) { fits(shorter, span) }
    }
  }

  var bends = shape.bends().list()
  _ = bends.remove(bend)
  Frame.through(bends)
}

// The index of the one bend that a frame has gained, if nothing else about it has changed.
pub fn added_bend(before: Frame, after: Frame) -> Int? {
  bends = after.bends()
  List.filled_by(bends.size, i => i).first_where(i => bends[..i] + bends[i + 1..] == before.bends())
}

// The longest segment that has room for a new bend.
pub fn segment_to_split(shape: Frame, span: Segment) -> Int? {
  claim (result is none) == (every i in 0..shape.segment_count() { split(shape, i, span) is none })
  claim if result is some(i) {
    0 <= i < shape.segment_count() and split(shape, i, span) is not none
  }

  List
    .filled_by(shape.segment_count(), i => i)
    .filter(i => split(shape, i, span) is not none)
    .max_by(i => squared_distance(shape.corners[i], shape.corners[i + 1]))
}

// Why a frame can't be evened up.
pub type Snag = no_frame | out_of_reach

// Makes the second half of a frame the mirror image of its first.
pub fn evened(shape: Frame, span: Segment) -> Frame {
  spec asked = even_bends(shape.bends())
  claim succeeds
    == (make_a_frame(asked) and every bend in asked { is_well_inside(place(bend, span)) })
  claim if succeeds { result.bends() == asked }

  // It ends up exactly even, and the player loses neither the first half nor their reach.
  claim if succeeds {
    is_even(result) and result.corners.size == shape.corners.size and fits(result, span)
  }

  claim if succeeds {
    every i in 0..shape.corners.size / 2 { result.corners[i] == shape.corners[i] }
  }

  // So a second press changes nothing.
  claim if is_even(shape) and fits(shape, span) { succeeds and result == shape }

  var bends = shape.bends().list()
  (half, last) = (bends.size / 2, bends.size - 1)
  for i in 0..half {
    bends[last - i] = Point { x: frame.width - bends[i].x, y: bends[i].y }
  }

  if bends.size % 2 == 1 { bends[half].x = frame.width / 2 }
  even = Frame.through(bends) else fail Snag.no_frame
  if not fits(even, span) { fail Snag.out_of_reach }
  even
}

// Each bend has a twin, which is as far along the rib from the other tip.
spec fn even_bends(bends: [Point]) -> [Point] {
  range_list(0, bends.size).map(i => {
    twin = bends.size - 1 - i
    if i < twin {
      bends[i]
    } else if i == twin {
      Point { x: 500, y: bends[i].y }
    } else {
      Point { x: 1000 - bends[twin].x, y: bends[twin].y }
    }
  })
}

// Whether a frame is its own mirror image.
spec fn is_even(shape: Frame) -> Bool {
  every i, corner in shape.corners {
    twin = shape.corners[shape.corners.size - 1 - i]
    corner.x + twin.x == 1000 and corner.y == twin.y
  }
}
