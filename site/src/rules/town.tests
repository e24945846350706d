import ./puzzle { first_design, solves }

test "the hint solves each street, and the first design doesn't" {
  puzzle = town[each(0..12)]
  expect town.size == 12
  expect solves(puzzle.hint, puzzle.street)
  expect not solves(first_design, puzzle.street)
}

test "a hint still works when it's traced a little carelessly" {
  puzzle = town[each(0..12)]
  hint = puzzle.hint
  for (dx, dy) in [(8, 0), (-8, 0), (0, 8), (0, -8)] {
    traced =
      design(hint.frame.corners().map(corner => (corner.x + dx, corner.y + dy)), hint.unfoldings)
    expect solves(traced, puzzle.street)
  }
}

test "someone stands by the handle of each umbrella" {
  puzzle = town[each(0..12)]
  for k, umbrella in puzzle.street.spans {
    holder = puzzle.street.people[k].area
    expect holder.bottom == 0 and umbrella.middle().x - (holder.left + holder.right) / 2 == 600
  }
}
