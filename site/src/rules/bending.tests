import ./helpers { at, frame_of, segment, zigzag }

const level = segment(8000, 5000, 18_000, 5000)
const arch = frame_of([at(300, 200), at(700, 200)])

test "a corner goes where it's put, on a tilted span too" {
  expect moved(arch, 1, at(16_500, 8000), level).corners() == [at(300, 200), at(850, 300)]
  tilted = segment(8000, 2000, 12_000, 5000)
  expect moved(arch, 0, at(8000, 4500), tilted).corners() == [at(300, 400), at(700, 200)]
}

test "a corner that's pulled too far stops at full stretch" {
  expect moved(arch, 1, at(23_500, 7000), level).corners()[1] == at(1099, 200)
  top = moved(frame_of([at(400, 100)]), 0, at(13_000, 13_500), level).corners()[0]
  expect (top.x - 500).abs() <= 5 and (top.y - 623).abs() <= 5
}

test "a corner that's dropped on its neighbor stops short of it" {
  expect moved(arch, 1, at(11_000, 7000), level).corners()[1] == at(360, 200)
}

test "a corner can't be pushed under the pavement" {
  expect moved(arch, 0, at(13_000, -9000), level).corners()[0] == at(500, -485)
}

// The claim on `moved` covers the places that a corner may go. These are the ways to ask for more.
test "any corner of any frame goes as far as it can, when it's pulled past a limit" {
  shape = zigzag(each(2..8))
  for corner, start in shape.corners() {
    (before, after) = (shape.points[corner], shape.points[corner + 2])
    for far in [at(-9000, 13_500), at(33_000, 13_500)] {
      stretched = moved(shape, corner, far, level).corners()[corner]
      expect max(squared_distance(stretched, before), squared_distance(stretched, after))
        >= 795 * 795
    }

    under = at(place(start, level).x, -9000)
    expect moved(shape, corner, under, level).corners()[corner] == at(start.x, -485)

    for neighbor in [before, after] {
      dropped = moved(shape, corner, place(neighbor, level), level).corners()[corner]

      // A lone corner is at full stretch from one tip before it gets near the other.
      gap = if shape.corners().size == 1 { 201 } else { 66 }
      expect squared_distance(dropped, neighbor) <= gap * gap
    }
  }
}

type Pull = Int where -30_000 <= it <= 50_000

test "pulling a corner leaves the others alone, and all in reach" (pulls: List<(u8, Pull, Pull)>) {
  var shape = zigzag(5)
  for (pick, x, y) in pulls {
    corner = Int(pick) % 4
    bent = moved(shape, corner, at(x, y), level)
    expect is_in_reach(bent, level)
    expect every i in 0..4 { i == corner or bent.corners()[i] == shape.corners()[i] }
    shape = bent
  }
}

type Along = Int where 0 <= it <= 24_000
type Lean = Int where -3000 <= it <= 3000
type Half = Int where 750 <= it <= 6000

// A lone corner is put at the picture's edge, over or under the middle of an umbrella of any size
// and tilt. `side` says which edge, and `gap` how far inside it.
test "at any edge, a corner goes where a hint's can be, and a push outward never brings it back" (
  side: u8,
  along: Along,
  gap: u8,
  half: Half,
  lean: Lean,
) {
  (spot, outward) = match side % 4 {
    0 => (at(along, 150 + Int(gap)), at(0, -1))
    1 => (at(along, 13_850 - Int(gap)), at(0, 1))
    2 => (at(150 + Int(gap), along * 7 / 12), at(-1, 0))
    else => (at(23_850 - Int(gap), along * 7 / 12), at(1, 0))
  }

  span = segment(spot.x - half, spot.y - lean - half / 2, spot.x + half, spot.y + lean - half / 2)
  hint = frame_of([locate(spot, span)])
  if not is_in_reach(hint, span) { return }
  circle = place(hint.corners()[0], span)
  var shape = moved(frame_of([at(500, 0)]), 0, circle, span)
  expect shape == hint

  for step in [80, 400, 80] {
    from = place(shape.corners()[0], span)
    shape = moved(shape, 0, from.plus(at(outward.x * step, outward.y * step)), span)
    to = place(shape.corners()[0], span)
    expect is_in_reach(shape, span)
      and (to.x - from.x) * outward.x + (to.y - from.y) * outward.y >= 0
  }
}

test "a corner that's dragged along past the top keeps up with the pointer, at any tilt" (
  lean: Lean,
) {
  span = segment(7000, 10_500 - lean / 3, 17_000, 10_500 + lean / 3)
  var shape = frame_of([at(500, 100)])
  for x in 10_500..13_500 by 130 {
    shape = moved(shape, 0, at(x, 15_000), span)
    found = place(shape.corners()[0], span)
    expect (found.x - x).abs() <= 15 and 13_835 <= found.y <= 13_850
  }
}

test "a segment is split in the middle, unless it's too short or one too many" {
  expect split(arch, 2, level)?.corners() == [at(300, 200), at(700, 200), at(850, 100)]
  expect split(frame_of([at(450, 0), at(550, 0)]), 1, level) is none
  expect split(zigzag(7), 0, level) is none
  expect segment_to_split(arch, level) == 1
}

test "a corner is removed, unless it's the last or the gap would be too long" {
  expect without(arch, 0)?.corners() == [at(700, 200)]
  expect without(zigzag(2), 0) is none
  expect without(frame_of([at(300, 200), at(900, 200)]), 0) is none
}

test "a corner that's near the edge doesn't jam the frame" {
  low = frame_of([at(300, -471), at(700, -200)])
  expect is_in_reach(low, level)
    and moved(low, 1, at(15_000, 4000), level).corners()[1] == at(700, -100)
}

test "the second half becomes the image of the first, counting along the rib" {
  (before, after): (List<Point>, List<Point>) = each(
    ([at(160, 340), at(730, 230)], [at(160, 340), at(840, 340)]),
    ([at(350, 400)], [at(500, 400)]),
    ([at(600, 300), at(300, 200)], [at(600, 300), at(400, 300)]),
    (
      [at(100, 200), at(440, 90), at(440, 480), at(650, 200), at(800, 150)],
      [at(100, 200), at(440, 90), at(500, 480), at(560, 90), at(900, 200)],
    ),
    (
      [at(-90, -200), at(0, 300), at(300, 0), at(400, 0), at(500, 0), at(600, 0)],
      [at(-90, -200), at(0, 300), at(300, 0), at(700, 0), at(1000, 300), at(1090, -200)],
    ),
  )
  expect evened(frame_of(before), level).corners() == after
  expect evened(frame_of(after), level).corners() == after
}

test "evening up is refused if a segment would be under 6% or over 80%" {
  for x in [100, 470, 530] {
    expect evened(frame_of([at(x, 300), at(700, 200)]), level).corners()[1] == at(1000 - x, 300)
  }

  for x in [99, 471, 500, 529] {
    expect evened(frame_of([at(x, 300), at(700, 200)]), level) fails Snag.no_frame
  }

  // The middle corner would slide onto its neighbor.
  expect evened(frame_of([at(480, 300), at(300, 300), at(700, 200)]), level) fails Snag.no_frame
}

test "evening up is refused if a corner would be out of reach, at the side or the top" {
  near_the_end = segment(12_000, 5000, 22_000, 5000)
  expect evened(frame_of([at(-185, 200), at(400, 300), at(700, 200)]), near_the_end).corners()[2]
    == at(1185, 200)
  expect evened(
    frame_of([at(-186, 200), at(400, 300), at(700, 200)]),
    near_the_end,
  ) fails Snag.out_of_reach

  tall = frame_of([at(160, 750), at(600, 200)])
  tilted = segment(7500, 4000, 17_500, 7500)
  expect is_in_reach(tall, tilted)
  expect evened(tall, tilted) fails Snag.out_of_reach
}

test "an evened frame's corners face each other in the street, however it leans" (
  pulls: List<(u8, Pull, Pull)>,
) {
  tilted = segment(7500, 4000, 17_500, 7500)
  var shape = zigzag(each(2..8))
  for (pick, x, y) in pulls {
    shape = moved(shape, Int(pick) % shape.corners().size, at(x, y), tilted)
    even = evened(shape, tilted) catch _ { continue }
    expect evened(even, tilted) == even

    // One is as far from the left tip as the other is from the right, but for rounding.
    placed = even.points.map(it => place(it, tilted))
    for i, twin in placed.reversed() {
      from_left = F64(squared_distance(tilted.from, placed[i])).sqrt()
      expect (from_left - F64(squared_distance(tilted.to, twin)).sqrt()).abs() < 1.5
    }
  }
}
