// The frame that the player draws: one bent rib, from the left tip to the right tip.
//
// A frame has no size of its own. Its points are in thousandths of the distance between its tips,
// so that it can be laid along any segment.
import ./geometry { Point, Segment, squared_distance }

pub const width = 1000
pub const left_tip = Point { x: 0, y: 0 }
pub const right_tip = Point { x: width, y: 0 }

pub const fewest_segments = 2
pub const most_segments = 7

// A segment is shorter than the whole frame, so its copy is smaller. It's also long enough that its
// two ends can be told apart.
pub const longest_segment = 800
pub const shortest_segment = 60

// The points are the left tip, then each corner along the rib, and then the right tip.
pub type Frame { pub readonly points: List<Point> }
  claim keeps_frame_rules(@points)

// The rules for a frame, in their own numbers. They share nothing with `is_frame`, so that a slip
// there can't change them too.
spec fn keeps_frame_rules(points: [Point]) -> Bool {
  segments = points.size - 1
  2 <= segments <= 7
    and points[0] == Point { x: 0, y: 0 }
    and points[segments] == Point { x: 1000, y: 0 }
    and every i in 0..segments { is_from_6_to_80_percent(points[i], points[i + 1]) }
}

// Whether these corners keep the rules, once they're put between the tips.
pub spec fn make_a_frame(corners: [Point]) -> Bool {
  keeps_frame_rules([left_tip] + corners + [right_tip])
}

spec fn is_from_6_to_80_percent(a: Point, b: Point) -> Bool {
  60 * 60 <= (b.x - a.x) * (b.x - a.x) + (b.y - a.y) * (b.y - a.y) <= 800 * 800
}

fn is_frame(points: [Point]) -> Bool {
  claim result == keeps_frame_rules(points)

  proof if keeps_frame_rules(points) { stays_near_left_tip(points, points.size - 1) }
  fewest_segments < points.size <= most_segments + 1
    and points[0] == left_tip
    and points[points.size - 1] == right_tip
    and every i in 0..points.size - 1 { can_join(points[i], points[i + 1]) }
}

fn can_join(a: Point, b: Point) -> Bool {
  is_near_tips(a)
    and is_near_tips(b)
    and shortest_segment * shortest_segment
      <= squared_distance(a, b)
      <= longest_segment * longest_segment
}

// No frame extends this far. Asking first keeps a wild number from overflowing when it's squared.
fn is_near_tips(point: Point) -> Bool {
  limit = most_segments * longest_segment
  -limit <= point.x <= limit and -limit <= point.y <= limit
}

pub proof fn neighbors_are_near(points: [Point], i: Int) {
  require keeps_frame_rules(points) and 0 <= i < points.size - 1

  spec x = points[i + 1].x - points[i].x
  spec y = points[i + 1].y - points[i].y
  claim x * x + y * y <= 800 * 800 and x.abs() <= 800 and y.abs() <= 800
}

// So `is_near_tips` turns away no frame that keeps the rules.
pub proof fn stays_near_left_tip(points: [Point], last: Int) {
  require keeps_frame_rules(points) and 0 <= last < points.size
  claim every i in 0..=last {
    points[i].x.abs() <= 800 * i and points[i].y.abs() <= 800 * i
  }

  if last > 0 {
    stays_near_left_tip(points, last - 1)
    (a, b) = (points[last - 1], points[last])
    prove (b.x - a.x).abs() <= 800 and (b.y - a.y).abs() <= 800
  }
}

// The frame that has these corners between its tips, if there is one.
pub fn Frame.through(corners: [Point]) -> Frame? {
  spec given = [left_tip] + corners + [right_tip]
  claim (result is not none) == keeps_frame_rules(given)
  claim if result is some(frame) { frame.points == given and frame.corners() == corners }
  claim never panics

  var points: List<Point> = [left_tip]
  points.extend(corners)
  points.push(right_tip)
  if is_frame(points) { Frame { points } } else { none }
}

pub fn Frame.corners(self) -> [Point] { @points[1..@points.size - 1] }

pub fn Frame.segment_count(self) -> Int { @points.size - 1 }

// Where a point lands when the frame is turned and scaled so that its tips meet a segment's ends.
pub fn place(point: Point, along: Segment) -> Point {
  claim is_placed(result, point, along)
  claim if point == left_tip { result == along.from }
  claim if point == right_tip { result == along.to }

  (run, rise) = (along.to.x - along.from.x, along.to.y - along.from.y)
  Point {
    x: along.from.x + (point.x * run - point.y * rise + width / 2).floor_div(width),
    y: along.from.y + (point.x * rise + point.y * run + width / 2).floor_div(width),
  }
}

// A point of the plane in thousandths of a millimeter, where a copy needs no rounding.
spec data ExactPoint { x: Int, y: Int }

spec fn exactly_placed(point: Point, along: Segment) -> ExactPoint {
  ExactPoint {
    x: (1000 - point.x) * along.from.x
      + point.x * along.to.x
      + point.y * (along.from.y - along.to.y),
    y: (1000 - point.x) * along.from.y
      + point.x * along.to.y
      + point.y * (along.to.x - along.from.x),
  }
}

// `placed` is the exact place, to the nearest millimeter.
spec fn is_placed(placed: Point, point: Point, along: Segment) -> Bool {
  exact = exactly_placed(point, along)
  -500 <= 1000 * placed.x - exact.x <= 500 and -500 <= 1000 * placed.y - exact.y <= 500
}

// The corner that `place` would put at this point.
pub fn locate(point: Point, span: Segment) -> Point {
  claim is_located(result, point, span)

  (run, rise) = (span.to.x - span.from.x, span.to.y - span.from.y)
  (x, y) = (point.x - span.from.x, point.y - span.from.y)
  squared = squared_distance(span.from, span.to)
  Point {
    x: ((x * run + y * rise) * width + squared / 2).floor_div(squared),
    y: ((y * run - x * rise) * width + squared / 2).floor_div(squared),
  }
}

// Whether a corner is the nearest to a point, to half a thousandth along the span and across it.
spec fn is_located(corner: Point, point: Point, span: Segment) -> Bool {
  (run, rise) = (span.to.x - span.from.x, span.to.y - span.from.y)

  // These say how far the point is from the corner's exact place, in thousandths of a millimeter.
  x = 1000 * (point.x - span.from.x) - (corner.x * run - corner.y * rise)
  y = 1000 * (point.y - span.from.y) - (corner.x * rise + corner.y * run)
  2 * max((x * run + y * rise).abs(), (y * run - x * rise).abs()) <= run * run + rise * rise
}

// A copy is never squashed or sheared: every distance in it is scaled by the segment's length.
pub proof fn copies_keep_their_shape(a: Point, b: Point, along: Segment) {
  spec p = exactly_placed(a, along)
  spec q = exactly_placed(b, along)
  claim (q.x - p.x) * (q.x - p.x) + (q.y - p.y) * (q.y - p.y)
    == squared_distance(a, b) * squared_distance(along.from, along.to)
}

// No copy is more than four fifths the size of the one that it unfolds from.
pub proof fn copies_are_smaller(frame: Frame, i: Int) {
  require 0 <= i < frame.segment_count()
  claim squared_distance(frame.points[i], frame.points[i + 1]) * 25
    <= squared_distance(left_tip, right_tip) * 16
}
