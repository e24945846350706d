import ./rules/canopy { Unfoldings }
import ./rules/helpers { zigzag }
import ./rules/puzzle { span }
import ./rules/rain { Shower }
import ./rules/town { town }

test "a refusal's advice depends on what would help" {
  expect refusal(Design { frame: zigzag(4), unfoldings: 4 }, 2)
    == "That would make 2,048 segments, and the limit is 1,500. Unfold it 3 times, or remove a corner."
  expect refusal(Design { frame: zigzag(6), unfoldings: 3 }, 2).ends_with("1,500. Remove a corner.")
  expect refusal(Design { frame: zigzag(6), unfoldings: 4 }, 2)
    .ends_with("Remove a corner, and unfold it 3 times.")
}

test "a refusal doesn't ask for one corner to go when that isn't enough" {
  expect refusal(Design { frame: zigzag(6), unfoldings: 4 }, 1)
    .ends_with("Unfold it 3 times, or remove 2 corners.")
  expect refusal(Design { frame: zigzag(7), unfoldings: 3 }, 3).ends_with("Remove 3 corners.")
}

fn opens(segments: Int, unfoldings: Unfoldings, umbrellas: Int) -> Bool {
  spans = List.filled(umbrellas, span(0, 0, 6000, 0))
  _ = canopy.open(Design { frame: zigzag(segments), unfoldings }, spans) catch _ { return false }
  true
}

fn corners_to_remove(advice: Str) -> Int {
  count = advice.cut_text("remove ").1?.cut(' ').0 else return 0
  if count == "a" { 1 } else { count.to_int() else panic("that's no number") }
}

test "each way out that a refusal offers opens the umbrella, with no corner lost needlessly" {
  (segments, umbrellas) = (each(2..=7), each(1..=3))
  unfoldings = Unfoldings(each(3, 4))
  if opens(segments, unfoldings, umbrellas) { return }

  said = refusal(Design { frame: zigzag(segments), unfoldings }, umbrellas).lower_ascii()
  for way_out in said.split_text(", or ") {
    left = segments - corners_to_remove(way_out)
    times: Unfoldings = if way_out.contains("unfold it 3 times") { 3 } else { unfoldings }
    expect opens(left, times, umbrellas)
    expect left == segments or not opens(left + 1, times, umbrellas)
  }
}

test "the complaints name everyone who got wet, and count the rest" {
  verdict = Verdict {
    shower: Shower.over([], 0),
    is_dry: [false, true, false, false],
    is_watered: [true, false],
    is_clear: [false, false],
  }

  expect complaints(verdict, town[5].street)
    == "The rain got to the inventor, the postman and the dog. The canopy kept rain from 1 flower bed. The umbrella is caught on 2 lampposts."
}
