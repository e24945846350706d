// The changes that a player can make to a frame. They only propose corners, and `Frame.through`
// decides whether those make a frame.
import ./frame { Frame, longest_segment, place }
import ./geometry { Point, Segment, squared_distance, street_height, street_width }

// A corner is kept this far inside the picture, so that it can always be picked up again.
const margin = 300

fn is_inside(point: Point, inset: Int) -> Bool {
  inset <= point.x <= street_width - inset and inset <= point.y <= street_height - inset
}

// A design is only read back from storage if it fits, so no change here may take that away. This
// asks for less than the margin, since a new bend's place is rounded and may be just inside it.
pub fn fits(shape: Frame, span: Segment) -> Bool {
  shape.bends().all(bend => is_inside(place(bend, span), margin / 2))
}

// The corner that `place` would put at this point.
pub fn locate(point: Point, span: Segment) -> Point {
  (run, rise) = (span.to.x - span.from.x, span.to.y - span.from.y)
  (x, y) = (point.x - span.from.x, point.y - span.from.y)
  squared = squared_distance(span.from, span.to)
  Point {
    x: ((x * run + y * rise) * frame.width + squared / 2).floor_div(squared),
    y: ((y * run - x * rise) * frame.width + squared / 2).floor_div(squared),
  }
}

// Moves a bend as near to a point in the street as it can go.
pub fn moved(shape: Frame, bend: Int, toward: Point, span: Segment) -> Frame {
  require 0 <= bend < shape.bends().size
  claim result.corners.size == shape.corners.size
  claim every i, other in shape.bends() { i == bend or result.bends()[i] == other }
  claim if fits(shape, span) { fits(result, span) }

  wanted = locate(within_reach(toward), span)
  target = nearest_between(wanted, shape.corners[bend], shape.corners[bend + 2])

  // If that place still won't do, this backs off toward where the bend was.
  for percent in reverse 1..101 {
    var bends = shape.bends().list()
    bends[bend] = bends[bend].toward(target, F64(percent) / 100.0)
    if not is_inside(place(bends[bend], span), margin) { continue }
    if Frame.through(bends) is some(bent) { return bent }
  }

  shape
}

// This leaves a little to spare, for the rounding in `locate`.
fn within_reach(point: Point) -> Point {
  edge = margin + 20
  Point {
    x: point.x.clamp(edge, street_width - edge),
    y: point.y.clamp(edge, street_height - edge),
  }
}

// The nearest place that's in range of both neighbors, so that a bend slides along its limit.
fn nearest_between(wanted: Point, before: Point, after: Point) -> Point {
  places = [
    tethered(wanted, before),
    tethered(wanted, after),
    apex(before, after),
    apex(after, before),
  ]
  places
      .filter(it => is_in_range(it, before) and is_in_range(it, after))
      .min_by(it => squared_distance(it, wanted))
    else wanted
}

fn is_in_range(a: Point, b: Point) -> Bool {
  squared_distance(a, b) <= longest_segment * longest_segment
}

// This is just short of the limit, so that rounding doesn't take a bend past it.
const full_stretch = F64(longest_segment - 1)

fn tethered(point: Point, anchor: Point) -> Point {
  if is_in_range(point, anchor) { return point }
  anchor.toward(point, full_stretch / F64(squared_distance(point, anchor)).sqrt())
}

// The place at full stretch from both points, on the left of the line from one to the other.
fn apex(from: Point, to: Point) -> Point {
  if from == to { return from }
  height = max(full_stretch * full_stretch / F64(squared_distance(from, to)) - 0.25, 0.0).sqrt()
  middle = from.toward(to, 0.5)
  middle.toward(Point { x: middle.x - (to.y - from.y), y: middle.y + (to.x - from.x) }, height)
}

// Adds a bend in the middle of a segment. The new bend has that segment's index.
pub fn split(shape: Frame, segment: Int, span: Segment) -> Frame? {
  require 0 <= segment < shape.segment_count()
  claim if result is some(longer) {
    longer.bends()[..segment] + longer.bends()[segment + 1..] == shape.bends()
      and fits(longer, span)
  }

  var bends = shape.bends().list()
  bends.insert(segment, shape.corners[segment].toward(shape.corners[segment + 1], 0.5))
  longer = try Frame.through(bends)
  if fits(longer, span) { longer } else { none }
}

pub fn without(shape: Frame, bend: Int) -> Frame? {
  require 0 <= bend < shape.bends().size
  claim if result is some(shorter) {
    shorter.bends() == shape.bends()[..bend] + shape.bends()[bend + 1..] and every span: Segment {
      if fits(shape, span) { fits(shorter, span) }
    }
  }

  var bends = shape.bends().list()
  _ = bends.remove(bend)
  Frame.through(bends)
}

// The longest segment that has room for a new bend.
pub fn segment_to_split(shape: Frame, span: Segment) -> Int? {
  claim (result is none) == (every i in 0..shape.segment_count() { split(shape, i, span) is none })
  claim if result is some(i) {
    0 <= i < shape.segment_count() and split(shape, i, span) is not none
  }

  List
    .filled_by(shape.segment_count(), i => i)
    .filter(i => split(shape, i, span) is not none)
    .max_by(i => squared_distance(shape.corners[i], shape.corners[i + 1]))
}
