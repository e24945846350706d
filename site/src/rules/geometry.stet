// Points and segments. They're whole numbers, so that every comparison in the rules is exact.

// In a street, x is millimeters from its left end, and y is millimeters above the pavement.
pub data Point { x: Int, y: Int }
pub data Segment { from: Point, to: Point }

pub fn squared_distance(a: Point, b: Point) -> Int {
  (b.x - a.x) * (b.x - a.x) + (b.y - a.y) * (b.y - a.y)
}

pub fn Segment.middle(self) -> Point {
  Point { x: (@from.x + @to.x) / 2, y: (@from.y + @to.y) / 2 }
}
