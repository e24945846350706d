// The four changes that a player can make to a frame: `moved`, `split`, `without` and `evened`.
// They only propose corners, and `Frame.through` decides whether those make a frame.
import ./frame { Frame, locate, make_a_frame, place }
import ./geometry { Point, Segment, squared_distance }
import ./reach { is_corner_in_reach, is_in_reach, is_well_inside, nearest_in_reach }
import ./stretch { nearest_between }

// Moves a corner as near to a point in the street as it can go.
pub fn moved(shape: Frame, corner: Int, toward: Point, span: Segment) -> Frame {
  require 0 <= corner < shape.corners().size
  claim result.points.size == shape.points.size
  claim every i, other in shape.corners() { i == corner or result.corners()[i] == other }
  claim if is_in_reach(shape, span) { is_in_reach(result, span) }

  // It goes just where it's asked to, if that's in reach and leaves a frame.
  spec asked = locate(toward, span)
  spec asked_corners = shape.corners()[..corner] + [asked] + shape.corners()[corner + 1..]
  spec is_allowed =
    is_well_inside(toward) and is_well_inside(place(asked, span)) and make_a_frame(asked_corners)
  claim if is_allowed { result.corners()[corner] == asked }

  wanted = nearest_in_reach(toward, span)
  target = nearest_between(wanted, shape.points[corner], shape.points[corner + 2])

  // Both places are near the corner before, so a whole step from one to the other is exact.
  proof if is_allowed {
    points = [frame.left_tip] + asked_corners + [frame.right_tip]
    frame.neighbors_are_near(shape.points, corner)
    frame.neighbors_are_near(points, corner)
  }

  // If that place still won't do, this backs off toward where the corner was.
  for percent in reverse 1..101 {
    invariant percent == 101 or not is_allowed

    var corners = shape.corners().list()
    corners[corner] = corners[corner].toward(target, F64(percent) / 100.0)
    prove if is_allowed { F64(percent) / 100.0 == 1.0 }
    prove if is_allowed { corners[corner] == asked }
    if not is_corner_in_reach(corners[corner], span) { continue }
    if Frame.through(corners) is some(bent) { return bent }
  }

  shape
}

// Adds a corner in the middle of a segment. The new corner has that segment's index.
pub fn split(shape: Frame, segment: Int, span: Segment) -> Frame? {
  require 0 <= segment < shape.segment_count()

  spec middle = shape.points[segment].toward(shape.points[segment + 1], 0.5)
  spec asked = shape.corners()[..segment] + [middle] + shape.corners()[segment..]
  claim (result is not none)
    == (make_a_frame(asked) and every corner in asked { is_well_inside(place(corner, span)) })
  claim if result is some(longer) { longer.corners()[segment] == middle }
  claim if result is some(longer) {
    longer.corners()[..segment] + longer.corners()[segment + 1..] == shape.corners()
      and is_in_reach(longer, span)
  }

  var corners = shape.corners().list()
  corners.insert(segment, shape.points[segment].toward(shape.points[segment + 1], 0.5))
  longer = try Frame.through(corners)
  if is_in_reach(longer, span) { longer } else { none }
}

pub fn without(shape: Frame, corner: Int) -> Frame? {
  require 0 <= corner < shape.corners().size
  claim (result is not none)
    == make_a_frame(shape.corners()[..corner] + shape.corners()[corner + 1..])
  claim if result is some(shorter) {
    shorter.corners() == shape.corners()[..corner] + shape.corners()[corner + 1..]
      and every span: Segment {
        if is_in_reach(shape, span) { is_in_reach(shorter, span) }
      }
  }

  var corners = shape.corners().list()
  _ = corners.remove(corner)
  Frame.through(corners)
}

// Why a frame can't be evened up.
pub type Snag = no_frame | out_of_reach

// Makes the second half of a frame the mirror image of its first.
pub fn evened(shape: Frame, span: Segment) -> Frame {
  spec asked = even_corners(shape.corners())
  claim succeeds
    == (make_a_frame(asked) and every corner in asked { is_well_inside(place(corner, span)) })
  claim if succeeds { result.corners() == asked }

  // It ends up exactly even, and the player loses neither the first half nor their reach.
  claim if succeeds {
    is_even(result) and result.points.size == shape.points.size and is_in_reach(result, span)
  }

  claim if succeeds {
    every i in 0..shape.points.size / 2 { result.points[i] == shape.points[i] }
  }

  // So a second press changes nothing.
  claim if is_even(shape) and is_in_reach(shape, span) { succeeds and result == shape }

  var corners = shape.corners().list()
  (half, last) = (corners.size / 2, corners.size - 1)
  for i in 0..half {
    corners[last - i] = Point { x: frame.width - corners[i].x, y: corners[i].y }
  }

  if corners.size % 2 == 1 { corners[half].x = frame.width / 2 }
  even = Frame.through(corners) else fail Snag.no_frame
  if not is_in_reach(even, span) { fail Snag.out_of_reach }
  even
}

// Each corner has a twin, which is as far along the rib from the other tip.
spec fn even_corners(corners: [Point]) -> [Point] {
  range_list(0, corners.size).map(i => {
    twin = corners.size - 1 - i
    if i < twin {
      corners[i]
    } else if i == twin {
      Point { x: 500, y: corners[i].y }
    } else {
      Point { x: 1000 - corners[twin].x, y: corners[twin].y }
    }
  })
}

// Whether a frame is its own mirror image.
spec fn is_even(shape: Frame) -> Bool {
  every i, point in shape.points {
    twin = shape.points[shape.points.size - 1 - i]
    point.x + twin.x == 1000 and point.y == twin.y
  }
}

// The longest segment that has room for a new corner.
pub fn segment_to_split(shape: Frame, span: Segment) -> Int? {
  claim (result is none) == (every i in 0..shape.segment_count() { split(shape, i, span) is none })
  claim if result is some(i) {
    0 <= i < shape.segment_count() and split(shape, i, span) is not none
  }

  List
    .filled_by(shape.segment_count(), i => i)
    .filter(i => split(shape, i, span) is not none)
    .max_by(i => squared_distance(shape.points[i], shape.points[i + 1]))
}

// The index of the one corner that a frame has gained, if nothing else about it has changed.
pub fn added_corner(before: Frame, after: Frame) -> Int? {
  corners = after.corners()
  List
    .filled_by(corners.size, i => i)
    .first_where(i => corners[..i] + corners[i + 1..] == before.corners())
}
