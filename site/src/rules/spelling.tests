import ./puzzle { first_design }
import ./town { town }

expect spell(first_design) == "4_270.230_730.230"

test "every sketch reads back as it was" {
  for puzzle in town {
    expect design_from(spell(puzzle.sketch), puzzle.street) == puzzle.sketch
  }
}

test "text that isn't a design is turned away" {
  text = each(
    "",
    "4",
    "4_",
    "5_500.200",
    "2_500.200",
    "4_500",
    "4_500.x",
    "4_500.200_",
    "4_0.0",
    "4_500.-600",
    "4_9223372036854775807.0",
  )
  expect design_from(text, town[0].street) is none
}
