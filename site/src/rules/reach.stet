// A corner is in reach when it's far enough inside the picture for the player to pick it up.
import ./canopy { Design }
import ./frame { Frame, locate, place }
import ./geometry { Point, Segment, squared_distance, street_height, street_width }
import ./street { Street }

const margin = 150

pub fn is_corner_in_reach(corner: Point, span: Segment) -> Bool {
  point = place(corner, span)
  margin <= point.x <= street_width - margin and margin <= point.y <= street_height - margin
}

// The claims say this in their own numbers, so that a slip in the code can't change them too.
pub spec fn is_well_inside(point: Point) -> Bool {
  min(point.x, 24_000 - point.x) >= 150 and min(point.y, 14_000 - point.y) >= 150
}

// A frame is in reach if all its corners are. A design is only read back from storage if its frame
// is, so no change may take that away.
pub fn is_in_reach(shape: Frame, span: Segment) -> Bool {
  claim result == (every corner in shape.corners() { is_well_inside(place(corner, span)) })

  shape.corners().all(corner => is_corner_in_reach(corner, span))
}

// Gives a design back only if its frame is in reach on the street's first umbrella.
pub fn if_in_reach(design: Design?, street: Street) -> Design? {
  given = try design
  if is_in_reach(given.frame, street.spans[0]) { given } else { none }
}

// The corner that's nearest to a point, of those that are in reach.
pub fn nearest_in_reach(point: Point, span: Segment) -> Point {
  inside = Point {
    x: point.x.clamp(margin, street_width - margin),
    y: point.y.clamp(margin, street_height - margin),
  }

  rounded = locate(inside, span)
  if is_corner_in_reach(rounded, span) { return rounded }

  // Rounding has taken it past the edge. Even in the picture's corner, and at any tilt, there's a
  // place that's in reach within two steps.
  List
      .filled_by(25, i => rounded.plus(Point { x: i % 5 - 2, y: i / 5 - 2 }))
      .filter(it => is_corner_in_reach(it, span))
      .min_by(it => squared_distance(place(it, span), inside))
    else panic("some place is in reach")
}
