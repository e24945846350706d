// How a frame unfolds into a canopy, and when it's refused.
import ./frame { Frame, place }
import ./geometry { Point, Segment }

pub const segment_limit = 1500

pub type Unfoldings = Int where 3 <= it <= 4

// All that the player chooses.
pub data Design { frame: Frame, unfoldings: Unfoldings }

pub data TooManySegments { count: Int }

// Only `open` makes one of these, so no canopy is ever over the limit.
pub type Canopy { pub readonly segments: List<Segment> }
  claim @segments.size <= segment_limit

// How many segments the canopy would have, worked out without unfolding anything.
pub fn Design.segment_count(self, umbrellas: Int) -> Int {
  sides = @frame.segment_count()
  after_three = umbrellas * sides * sides * sides * sides
  if @unfoldings == 3 { after_three } else { after_three * sides }
}

// Lays the frame across each span, which runs between an umbrella's tips, and then unfolds it.
pub fn open(design: Design, spans: [Segment]) -> Canopy {
  spec needed = spans.size * design.frame.segment_count().power(design.unfoldings + 1)
  claim fails == (needed > segment_limit)
  claim if fails { unfold never called } else { result.segments.size == needed }
  claim if succeeds {
    shape = design.frame.points
    thrice = unfold(unfold(unfold(unfold(spans, shape), shape), shape), shape)
    result.segments == (if design.unfoldings == 3 { thrice } else { unfold(thrice, shape) })
  }

  count = design.segment_count(spans.size)
  if count > segment_limit { fail TooManySegments { count } }

  points = design.frame.points
  laid = unfold(spans, points)
  var segments = unfold(unfold(unfold(laid, points), points), points)
  if design.unfoldings == 4 { segments = unfold(segments, points) }
  Canopy { segments }
}

// Replaces every segment with one copy of the shape that has these points.
pub fn unfold(segments: [Segment], points: [Point]) -> List<Segment> {
  require points.size >= 2
  claim result == segments.flat_map(segment => copy_along(segment, points))
  claim result.size == segments.size * (points.size - 1)

  var unfolded = List<Segment>()
  for segment in segments { unfolded.append(copy_along(segment, points)) }
  unfolded
}

pub fn copy_along(segment: Segment, points: [Point]) -> List<Segment> {
  require points.size >= 2
  claim result.size == points.size - 1
  claim every i, piece in result {
    piece.from == place(points[i], segment) and piece.to == place(points[i + 1], segment)
  }

  List.filled_by(points.size - 1, i => {
    Segment { from: place(points[i], segment), to: place(points[i + 1], segment) }
  })
}

// Unfolding never tears the canopy: a copy runs unbroken between the ends of what it replaces.
pub proof fn copies_are_unbroken(segment: Segment, frame: Frame) {
  spec pieces = copy_along(segment, frame.points)
  claim pieces[0].from == segment.from and pieces[pieces.size - 1].to == segment.to
  claim every i in 1..pieces.size { pieces[i - 1].to == pieces[i].from }
}
