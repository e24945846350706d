// A canopy as it's drawn: the frame, then its copies, then theirs, and so on.
import ./rules/canopy { Design, unfold }
import ./rules/frame
import ./rules/geometry { Point, Segment }

// The points of a frame, or of one that's on its way to being a frame.
pub type Shape = List<Point>

// Every `sides` segments in a row are one copy.
pub data Layer { segments: List<Segment>, sides: Int }

// How far the picture is from being at rest. `trailing` is where a ripple has got to, and
// `progress` is how many layers have sprung out, while the umbrella is opening.
pub data Motion { trailing: List<Shape> = [], progress: F64? = none }

// The layers that show a design at one moment.
pub fn picture_of(design: Design, spans: [Segment], motion: Motion = Motion {}) -> List<Layer> {
  spec is_refused = spans.size * design.frame.segment_count().power(design.unfoldings + 1) > 1500
  spec has_settled = motion.progress is none
    and every shape in motion.trailing { shape == design.frame.points }

  // Whatever is moving, a frame that's refused is never drawn unfolded.
  claim if is_refused { result.size == 1 }

  // Once nothing moves, the outline is the very canopy that's judged.
  claim if has_settled and not is_refused {
    result.size == design.unfoldings + 1
      and result[design.unfoldings].segments == canopy.open(design, spans).segments
  }

  resting = resting_shapes(design, spans.size)
  shapes = if motion.progress is some(progress) {
    opening(resting, progress)
  } else if are_alike(motion.trailing, resting) {
    resting[..1].list() + motion.trailing[1..]
  } else {
    resting
  }

  layers_of(spans, shapes)
}

// Each layer unfolds the one before it into copies of its own shape.
pub fn layers_of(spans: [Segment], shapes: [Shape]) -> List<Layer> {
  claim result.size == shapes.size
  claim every i, layer in result {
    layer.segments == unfold(if i == 0 { spans } else { result[i - 1].segments }, shapes[i])
  }

  var layers = List<Layer>()
  for shape in shapes {
    segments = if layers.last() is some(last) {
      unfold(last.segments, shape)
    } else {
      unfold(spans, shape)
    }

    layers.push(Layer { segments, sides: shape.size - 1 })
  }

  layers
}

// The shape of each layer when nothing is moving. A design that's refused shows only its frame.
pub fn resting_shapes(design: Design, umbrellas: Int) -> List<Shape> {
  is_refused = design.segment_count(umbrellas) > canopy.segment_limit
  List.filled(if is_refused { 1 } else { design.unfoldings + 1 }, design.frame.points)
}

// Whether there are as many shapes in each list, with as many points.
fn are_alike(a: [Shape], b: [Shape]) -> Bool { a.map(it => it.size) == b.map(it => it.size) }

// One moment of a ripple. The first shape is the frame, and each of the others moves a fraction of
// the way toward the one before it.
pub fn rippled(shapes: [Shape], resting: [Shape], fraction: F64) -> List<Shape> {
  if not are_alike(shapes, resting) { return resting.list() }

  var next: List<Shape> = [resting[0]]
  for shape in shapes[1..] {
    leader = next[next.size - 1]
    next.push(List.filled_by(shape.size, i => {
      Point {
        x: approach(shape[i].x, leader[i].x, fraction),
        y: approach(shape[i].y, leader[i].y, fraction),
      }
    }))
  }

  next
}

// The step is rounded up, so that a point arrives in the end.
fn approach(from: Int, to: Int, fraction: F64) -> Int {
  step = (F64((to - from).abs()) * fraction).ceil().to_int_clamped()
  if from < to { from + step } else { from - step }
}

// The shapes partway through an opening. Each layer springs out of the one before, and takes one
// unit of `progress` to do so.
fn opening(resting: [Shape], progress: F64) -> List<Shape> {
  depth = progress.to_int_clamped(0, resting.size - 1)
  bent = resting[depth]
  fraction = spring(min(progress - F64(depth), 1.0))
  springing = List.filled_by(bent.size, i => {
    Point { x: frame.width * i / (bent.size - 1), y: 0 }.toward(bent[i], fraction)
  })

  resting[..depth].list() + [springing]
}

// Goes from 0 to 1, and overshoots a little on the way.
fn spring(time: F64) -> F64 {
  left = time - 1.0
  1.0 + 2.7 * left * left * left + 1.7 * left * left
}
