import ./bending { fits }
import ./puzzle { first_design, solves }

test "every street can be solved, with corners that can be reached" {
  set_time_limit(300s)
  for number in 1..=last_street {
    found = puzzle_at(number)
    expect solves(found.sketch, found.street) and not solves(first_design, found.street)
    expect [found.sketch, first_design].all(it => fits(it.frame, found.street.spans[0]))
  }
}

test "a number always gives the same street, and the next one gives another" {
  expect puzzle_at(13) == puzzle_at(13) and puzzle_at(13).street != puzzle_at(14).street
  expect after(12) == 13 and after(999) == 1
}
