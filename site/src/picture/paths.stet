// Turns the rules' points and segments into SVG paths.
import ../rules/geometry { Point, Segment }

// The pen is lifted only where one segment doesn't start at the end of the one before.
pub fn outline(segments: [Segment]) -> Text {
  var path = ""
  for i, segment in segments {
    if i == 0 or segments[i - 1].to != segment.from {
      path.add("M{segment.from.x} {segment.from.y}")
    }

    path.add("L{segment.to.x} {segment.to.y}")
  }

  path
}

// Closes each copy of a frame that has so many sides, so that it can be filled.
pub fn panels(segments: [Segment], sides: Int) -> Text {
  var path = ""
  for one_copy in segments.chunks(sides) { path.add("{outline(one_copy)}Z") }

  path
}

pub fn polyline(points: [Point]) -> Text {
  var path = ""
  for i, point in points {
    path.add("{if i == 0 { "M" } else { "L" }}{point.x} {point.y}")
  }

  path
}
