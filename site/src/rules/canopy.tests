import ./helpers { at, frame_of, segment, zigzag }

test "one unfolding of a tent makes two smaller tents" {
  tent = frame_of([at(500, 500)]).points
  laid = unfold([segment(0, 0, 4000, 0)], tent)
  expect laid == [segment(0, 0, 2000, 2000), segment(2000, 2000, 4000, 0)]
  expect unfold(laid, tent).map(piece => piece.to)
    == [at(0, 2000), at(2000, 2000), at(4000, 2000), at(4000, 0)]
}

fn opened_size(sides: Int, unfoldings: Unfoldings, umbrellas: Int) -> Int {
  spans = List.filled(umbrellas, segment(0, 0, 6000, 0))
  open(Design { frame: zigzag(sides), unfoldings }, spans).segments.size
}

test "the limit counts every segment of every umbrella" {
  expect opened_size(2, 3, 1) == 16
  expect opened_size(6, 3, 1) == 1296
  expect opened_size(7, 3, 1) fails TooManySegments { count: 2401 }
  expect opened_size(4, 4, 1) == 1024
  expect opened_size(5, 4, 1) fails TooManySegments { count: 3125 }
  expect opened_size(5, 3, 2) == 1250
  expect opened_size(4, 4, 2) fails TooManySegments { count: 2048 }
}

// The same unfolding with no rounding, by recursion. It gives where each segment ends.
fn model_ends(from: (F64, F64), to: (F64, F64), frame: Frame, depth: Int) -> List<(F64, F64)> {
  if depth == 0 { return [to] }
  (dx, dy) = (to.0 - from.0, to.1 - from.1)
  points = frame.points.map(point => {
    turn = dy.atan2(dx) + F64(point.y).atan2(F64(point.x))
    reach = dx.hypot(dy) * F64(point.x).hypot(F64(point.y)) / 1000.0
    (from.0 + reach * turn.cos(), from.1 + reach * turn.sin())
  })

  List
    .filled_by(points.size - 1, i => i)
    .flat_map(i => model_ends(points[i], points[i + 1], frame, depth - 1))
}

type Shift = Int where -250 <= it <= 250

test "rounding leaves a canopy within 5 mm of the true curve" (a: Shift, b: Shift, c: Shift) {
  frame = Frame.through([at(250 + a / 2, b), at(700, 200 + c)]) else return
  canopy = open(Design { frame, unfoldings: 4 }, [segment(1000, 5000, 8000, 6000)])
  ends = model_ends((1000.0, 5000.0), (8000.0, 6000.0), frame, 5)
  expect canopy.segments.size == ends.size
  for i, piece in canopy.segments {
    expect (F64(piece.to.x) - ends[i].0).hypot(F64(piece.to.y) - ends[i].1) < 5.0
  }
}
