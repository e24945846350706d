// A canopy as it's drawn: the frame, then its copies, then theirs, and so on.
import ./rules/canopy { Design, unfold }
import ./rules/geometry { Point, Segment }

// The corners of a frame, or of one that's on its way to being a frame.
pub type Shape = List<Point>

// Every `sides` segments in a row are one copy.
pub data Layer { segments: List<Segment>, sides: Int }

// Each layer unfolds the one before it into copies of its own shape.
pub fn layers_of(spans: [Segment], shapes: [Shape]) -> List<Layer> {
  var layers = List<Layer>()
  for shape in shapes {
    segments = if layers.last() is some(last) {
      unfold(last.segments, shape)
    } else {
      unfold(spans, shape)
    }

    layers.push(Layer { segments, sides: shape.size - 1 })
  }

  layers
}

// The shape of each layer when nothing is moving. A design that's refused shows only its frame.
pub fn resting_shapes(design: Design, umbrellas: Int) -> List<Shape> {
  is_refused = design.segment_count(umbrellas) > canopy.segment_limit
  List.filled(if is_refused { 1 } else { design.unfoldings + 1 }, design.frame.corners)
}
