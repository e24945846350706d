import ./atlas { StreetNumber, puzzle_at }
import ./bending
import ./helpers { at }
import ./puzzle { first_design }
import ./town { town }

expect spell(first_design) == "4_270.230_730.230"

test "every hint reads back as it was" {
  for puzzle in town {
    expect design_from(spell(puzzle.hint), puzzle.street) == puzzle.hint
  }
}

test "text that isn't a design is turned away" {
  text = each(
    "",
    "4",
    "4_",
    "5_500.200",
    "2_500.200",
    "4_500",
    "4_500.x",
    "4_500.200_",
    "4_0.0",
    "4_500.-600",
    "4_9223372036854775807.0",
  )
  expect design_from(text, town[0].street) is none
}

type Pull = Int where -10_000 <= it <= 34_000
type Edit = pull(u8, Pull, Pull) | split(u8) | remove(u8)

// A design that didn't read back would be lost at the next reload, and so would a win.
test "whatever a player draws reads back as it was" (
  number: StreetNumber,
  edits: List<Edit>,
  unfoldings: Unfoldings,
) {
  street = puzzle_at(number).street
  var shape = first_design.frame
  for change in edits {
    corners = shape.corners().size
    shape = match change {
      :pull(pick, x, y) => bending.moved(shape, Int(pick) % corners, at(x, y), street.spans[0])
      :split(pick) => bending.split(shape, Int(pick) % (corners + 1), street.spans[0]) else continue
      :remove(pick) => bending.without(shape, Int(pick) % corners) else continue
    }

    design = Design { frame: shape, unfoldings }
    expect design_from(spell(design), street) == design
  }
}
