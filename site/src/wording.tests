import ./rules/helpers { zigzag }
import ./rules/rain { Shower }
import ./rules/town { town }

test "a refusal's advice depends on what would help" {
  expect refusal(Design { frame: zigzag(4), unfoldings: 4 }, 2)
    == "That would make 2,048 segments, and the limit is 1,500. Unfold it 3 times, or remove a corner."
  expect refusal(Design { frame: zigzag(6), unfoldings: 3 }, 2).ends_with("1,500. Remove a corner.")
  expect refusal(Design { frame: zigzag(6), unfoldings: 4 }, 2)
    .ends_with("Remove a corner, and unfold it 3 times.")
}

test "a refusal doesn't ask for one corner to go when that isn't enough" {
  expect refusal(Design { frame: zigzag(6), unfoldings: 4 }, 1)
    .ends_with("Unfold it 3 times, or remove 2 corners.")
  expect refusal(Design { frame: zigzag(7), unfoldings: 3 }, 3).ends_with("Remove 3 corners.")
}

test "the complaints name everyone who got wet, and count the rest" {
  verdict = Verdict {
    shower: Shower.over([], 0),
    is_dry: [false, true, false, false],
    is_watered: [true, false],
    is_clear: [false, false],
  }

  expect complaints(verdict, town[5].street)
    == "The rain got to the inventor, the postman and the dog. The canopy kept rain from 1 flower bed. The umbrella is caught on 2 lampposts."
}
