import ./rules/helpers { zigzag }
import ./rules/town { town }

test "the last layer that's drawn is the canopy that's judged" {
  puzzle = town[each(0..12)]
  spans = puzzle.street.spans
  layers = layers_of(spans, resting_shapes(puzzle.sketch, spans.size))
  expect layers.last()?.segments == canopy.open(puzzle.sketch, spans).segments
}

test "a design that's refused isn't unfolded for the picture either" {
  expect resting_shapes(Design { frame: zigzag(4), unfoldings: 4 }, 1).size == 5
  expect resting_shapes(Design { frame: zigzag(4), unfoldings: 4 }, 2).size == 1
}
