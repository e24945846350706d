import ./helpers { at, segment, zigzag }

test "a frame has from two to seven segments" {
  expect Frame.through([]) is none
  expect zigzag(2).segment_count() == 2 and zigzag(7).segment_count() == 7
  expect Frame.through(List.filled_by(7, i => at((i + 1) * 125, 0))) is none
}

test "a segment is from 60 to 800 thousandths long" {
  expect Frame.through([at(800, 0)]) is not none
  expect Frame.through([at(801, 0)]) is none
  expect Frame.through([at(500, 0), at(500, 60)]) is not none
  expect Frame.through([at(500, 0), at(500, 59)]) is none
}

test "a frame keeps the corners that it was given" {
  expect Frame.through([at(300, 200), at(600, -100)])?.corners() == [at(300, 200), at(600, -100)]
}

test "a wild corner is refused" (x: Int, y: Int) {
  expect Frame.through([at(x, y), at(x, y)]) is none
  expect Frame.through([at(x, Int.max_value())]) is none
}

test "a corner is turned and scaled with its segment" {
  expect place(at(500, 250), segment(100, 100, 2100, 100)) == at(1100, 600)
  expect place(at(500, 250), segment(0, 0, 0, 400)) == at(-100, 200)
  expect place(at(250, 500), segment(400, 0, 0, 0)) == at(300, -200)
}
