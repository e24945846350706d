import ./rules/helpers { at, zigzag }
import ./rules/frame { Frame }
import ./rules/town { town }

test "the last layer that's drawn is the canopy that's judged" {
  puzzle = town[each(0..12)]
  spans = puzzle.street.spans
  layers = layers_of(spans, resting_shapes(puzzle.hint, spans.size))
  expect layers.last()?.segments == canopy.open(puzzle.hint, spans).segments
}

test "a design that's refused isn't unfolded for the picture either" {
  expect resting_shapes(Design { frame: zigzag(4), unfoldings: 4 }, 1).size == 5
  expect resting_shapes(Design { frame: zigzag(4), unfoldings: 4 }, 2).size == 1
}

type Height = Int where -600 <= it <= 600

fn tent(height: Height) -> List<Shape> {
  shape = Frame.through([at(500, height)]) else panic("that's no frame")
  resting_shapes(Design { frame: shape, unfoldings: 4 }, 1)
}

// A quarter is about what a frame of animation moves it by.
test "a ripple comes to rest exactly, within a second's frames" (from: Height, to: Height) {
  var shapes = tent(from)
  for _ in 0..60 { shapes = rippled(shapes, tent(to), 0.25) }
  expect shapes == tent(to)
}
