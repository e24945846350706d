// The frame that the player draws: one bent rib, from the left tip to the right tip.
//
// A frame has no size of its own. Its corners are in thousandths of the distance between its tips,
// so that it can be laid along any segment.
import ./geometry { Point, Segment, squared_distance }

pub const width = 1000
pub const left_tip = Point { x: 0, y: 0 }
pub const right_tip = Point { x: width, y: 0 }

pub const fewest_segments = 2
pub const most_segments = 7

// A segment is shorter than the whole frame, so its copy is smaller. It's also long enough that its
// two corners can be told apart.
pub const longest_segment = 800
pub const shortest_segment = 60

// The corners include both tips.
pub type Frame { pub readonly corners: List<Point> }
  claim keeps_the_rules(@corners)

// The rules for a frame, in their own numbers. They share nothing with `is_frame`, so that a slip
// there can't change them too.
spec fn keeps_the_rules(corners: [Point]) -> Bool {
  segments = corners.size - 1
  2 <= segments <= 7
    and corners[0] == Point { x: 0, y: 0 }
    and corners[segments] == Point { x: 1000, y: 0 }
    and every i in 0..segments { is_from_6_to_80_percent(corners[i], corners[i + 1]) }
}

// Whether these bends keep the rules, once they're put between the tips.
pub spec fn make_a_frame(bends: [Point]) -> Bool {
  keeps_the_rules([left_tip] + bends + [right_tip])
}

spec fn is_from_6_to_80_percent(a: Point, b: Point) -> Bool {
  60 * 60 <= (b.x - a.x) * (b.x - a.x) + (b.y - a.y) * (b.y - a.y) <= 800 * 800
}

fn is_frame(corners: [Point]) -> Bool {
  claim result == keeps_the_rules(corners)

  proof if keeps_the_rules(corners) { stays_in_reach(corners, corners.size - 1) }
  fewest_segments < corners.size <= most_segments + 1
    and corners[0] == left_tip
    and corners[corners.size - 1] == right_tip
    and every i in 0..corners.size - 1 { can_join(corners[i], corners[i + 1]) }
}

pub fn can_join(a: Point, b: Point) -> Bool {
  is_near_tips(a)
    and is_near_tips(b)
    and shortest_segment * shortest_segment
      <= squared_distance(a, b)
      <= longest_segment * longest_segment
}

// No frame reaches this far. Asking first keeps a wild number from overflowing when it's squared.
fn is_near_tips(point: Point) -> Bool {
  reach = most_segments * longest_segment
  -reach <= point.x <= reach and -reach <= point.y <= reach
}

pub proof fn neighbors_are_near(corners: [Point], i: Int) {
  require keeps_the_rules(corners) and 0 <= i < corners.size - 1

  spec x = corners[i + 1].x - corners[i].x
  spec y = corners[i + 1].y - corners[i].y
  claim x * x + y * y <= 800 * 800 and x.abs() <= 800 and y.abs() <= 800
}

// So `is_near_tips` turns away no frame that keeps the rules.
pub proof fn stays_in_reach(corners: [Point], last: Int) {
  require keeps_the_rules(corners) and 0 <= last < corners.size
  claim every i in 0..=last {
    corners[i].x.abs() <= 800 * i and corners[i].y.abs() <= 800 * i
  }

  if last > 0 {
    stays_in_reach(corners, last - 1)
    (a, b) = (corners[last - 1], corners[last])
    prove (b.x - a.x).abs() <= 800 and (b.y - a.y).abs() <= 800
  }
}

// The frame that has these corners between its tips, if there is one.
pub fn Frame.through(bends: [Point]) -> Frame? {
  spec given = [left_tip] + bends + [right_tip]
  claim (result is not none) == keeps_the_rules(given)
  claim if result is some(frame) { frame.corners == given and frame.bends() == bends }
  claim never panics

  var corners: List<Point> = [left_tip]
  corners.extend(bends)
  corners.push(right_tip)
  if is_frame(corners) { Frame { corners } } else { none }
}

pub fn Frame.bends(self) -> [Point] { @corners[1..@corners.size - 1] }

pub fn Frame.segment_count(self) -> Int { @corners.size - 1 }

// Where a corner lands when the frame is turned and scaled so that its tips meet a segment's ends.
pub fn place(corner: Point, along: Segment) -> Point {
  claim is_placed(result, corner, along)
  claim if corner == left_tip { result == along.from }
  claim if corner == right_tip { result == along.to }

  (run, rise) = (along.to.x - along.from.x, along.to.y - along.from.y)
  Point {
    x: along.from.x + (corner.x * run - corner.y * rise + width / 2).floor_div(width),
    y: along.from.y + (corner.x * rise + corner.y * run + width / 2).floor_div(width),
  }
}

// A point of the plane in thousandths of a millimeter, where a copy needs no rounding.
spec data ExactPoint { x: Int, y: Int }

spec fn exactly_placed(corner: Point, along: Segment) -> ExactPoint {
  ExactPoint {
    x: (1000 - corner.x) * along.from.x
      + corner.x * along.to.x
      + corner.y * (along.from.y - along.to.y),
    y: (1000 - corner.x) * along.from.y
      + corner.x * along.to.y
      + corner.y * (along.to.x - along.from.x),
  }
}

// The point is the exact one, to the nearest millimeter.
spec fn is_placed(point: Point, corner: Point, along: Segment) -> Bool {
  exact = exactly_placed(corner, along)
  -500 <= 1000 * point.x - exact.x <= 500 and -500 <= 1000 * point.y - exact.y <= 500
}

// A copy is never squashed or sheared: every distance in it is scaled by the segment's length.
pub proof fn copies_keep_their_shape(a: Point, b: Point, along: Segment) {
  spec p = exactly_placed(a, along)
  spec q = exactly_placed(b, along)
  claim (q.x - p.x) * (q.x - p.x) + (q.y - p.y) * (q.y - p.y)
    == squared_distance(a, b) * squared_distance(along.from, along.to)
}

// No copy is more than four fifths the size of the one that it unfolds from.
pub proof fn copies_are_smaller(frame: Frame, i: Int) {
  require 0 <= i < frame.segment_count()
  claim squared_distance(frame.corners[i], frame.corners[i + 1]) * 25
    <= squared_distance(left_tip, right_tip) * 16
}
