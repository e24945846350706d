import test_tabs { css, open_tab, wait }
import ./page_helpers {
  goals, is_won, open_and_wait, open_street, points_of, segment_count, status, widen,
}
import ./rules/helpers { at }
import ./samples { numbered_link, starting_frame }

with test_tabs

test "the first design leaves the two people at the edges wet" {
  tab = open_tab("/")
  expect goals(tab) == ["? of 4", "? of 2"] and tab.count(css(".rain")) == 0
  open_and_wait(tab)
  expect goals(tab) == ["2 of 4", "2 of 2"]
  expect status(tab)
    == "Not quite. The rain got to the duchess and the postman. Move a corner, and try again."
  expect [
    ".duchess.wet", ".postman.wet", ".inventor.dry", ".child.dry", ".blooming", ".leak",
    ".mark.good",
  ].map(it => tab.count(css(it))) == [1, 1, 1, 1, 2, 2, 4]
}

test "a wider canopy wins, and leads on to the next street" {
  tab = open_tab("/")
  widen(tab, 2)
  open_and_wait(tab)
  expect goals(tab) == ["4 of 4", "2 of 2"] and is_won(tab)
  tab.click("On to the next street")
  expect tab.texts(css("h2")) == ["Dog Leg Lane"] and goals(tab) == ["? of 4", "? of 2"]
}

test "a canopy that's too wide keeps the rain from the flowers" {
  tab = open_tab("/")
  widen(tab, 3)
  for _ in 0..4 {
    for corner in ["Corner 1", "Corner 2"] { tab.press_in(corner, "shift+up") }
  }

  open_and_wait(tab)
  expect goals(tab) == ["4 of 4", "0 of 2"] and status(tab).contains("rain from 2 flower beds.")
  expect tab.count(css(".wilting")) == 2 and tab.count(css(".drought")) == 2
}

test "a lamppost shows that it's struck before any shower" {
  tab = open_tab("/")
  for _ in 0..5 { tab.click("Next street") }
  expect goals(tab)[2] == "2 of 2" and tab.count(css(".struck")) == 0
  for _ in 0..3 { tab.press_in("Corner 2", "shift+down") }
  expect goals(tab)[2] == "1 of 2" and tab.count(css(".struck")) == 1
  open_and_wait(tab)
  expect status(tab).contains("caught on 1 lamppost.")
}

test "the shelter is as wide as the canopy, and the rain stops above it" {
  tab = open_tab("/")
  open_and_wait(tab)
  across = points_of(tab, ".outline").map(it => it.x)
  (left, right) = (across.min() else 0, across.max() else 0)
  feet = points_of(tab, ".shelter").filter(it => it.y == 0).map(it => it.x)
  expect feet == [left.ceil_div(20) * 20, right / 20 * 20]

  drops = points_of(tab, ".drops.sheet-0")
  expect drops.size > 100
  for ends in drops.chunks(2) {
    expect if left <= ends[1].x <= right { 4800 <= ends[1].y < 8500 } else { ends[1].y == 0 }
  }
}

test "a frame over the limit is refused, with a way out" {
  tab = open_tab("/")
  for _ in 0..2 { tab.click("Add corner") }
  expect status(tab)
    == "It won't open. That would make 3,125 segments, and the limit is 1,500. "
      + "Unfold it 3 times, or remove a corner."
  expect tab.is_disabled("Open the umbrella") and points_of(tab, ".outline").size == 6
  expect tab.count(css(".shelter")) == 0
  expect tab.count(css(".steps .miniature")) == 1 and tab.count(css(".steps .unopened")) == 4

  tab.click("Unfold 3 times")
  expect tab.count(css(".shelter")) == 1
  expect tab.is_enabled("Open the umbrella") and segment_count(tab) == "625 of 1,500 segments"
  for _ in 0..2 { tab.click("Add corner") }
  expect status(tab).ends_with("2,401 segments, and the limit is 1,500. Remove a corner.")
  expect tab.is_disabled("Add corner") and tab.count(css(".plus")) == 0
}

test "a change calls off the shower, whenever it comes" {
  set_time_limit(120s)
  tab = open_tab("/")
  tab.set_frame_rate(10)
  widen(tab, 2)
  tab.click("Open the umbrella")
  wait(each(200ms, 2500ms, 5s))
  tab.click(each("Undo", "Unfold 3 times", "Next street"))
  wait(5s)
  expect goals(tab) == ["? of 4", "? of 2"] and tab.count(css(".rain")) == 0
  expect tab.is_enabled("Open the umbrella")
}

// A straight frame unfolds into a flat roof. On street 4, that runs from 7000 to 14,000 at a height
// of 5500, and the rain moves 4 to the right for each 10 that it falls.
test "in a wind, the shelter, the rain and the leaks all slant the same way" {
  tab = open_street(4, "3_500.0")
  open_and_wait(tab)
  expect points_of(tab, ".shelter").filter(it => it.y == 0) == [at(9200, 0), at(16_200, 0)]
  for ends in points_of(tab, ".drops.sheet-1").chunks(2) {
    expect ((ends[1].x - ends[0].x) * 10 - (ends[0].y - ends[1].y) * 4).abs() < 10
  }

  expect status(tab).contains("The rain got to the child and the postman.")
}

// On street 2, the flat roof ends at 14,000, and the dog stands from 14,925 to 15,875.
test "a leak is drawn along each line that gets through" {
  tab = open_street(2, "3_500.0")
  open_and_wait(tab)
  leak = points_of(tab, ".leak")
  expect leak[..2] == [at(14_940, 14_000), at(14_940, 0)] and leak.last() == at(15_860, 0)
}

test "someone whom every line stops short of is dry, though some stop below their head" {
  tab = open_tab(
    each(
      numbered_link(12, "3_-3.172_292.318_515.60_964.333"),
      numbered_link(11, "3_30.380_275.197_561.52_863.212"),
    )
  )
  open_and_wait(tab)
  expect goals(tab)[0] == "6 of 6" and is_won(tab)
  expect tab.count(css(".leak")) == 0
}

test "rain that reaches someone's side wets them, though their head is covered" {
  tab = open_street(4, "4_30.320_540.400")
  open_and_wait(tab)
  expect goals(tab)[0] == "3 of 4" and status(tab).contains("The rain got to the child.")
  expect points_of(tab, ".leak").size == 2 * 11
}

// The baker stands from 8925 to 9675, and is 2050 tall on a balcony at 6200. Another 12 lines are
// stopped beside him, below his head's height.
test "a line that's stopped inside someone's box wets them, and one beside it isn't a leak" {
  tab = open_street(9, "4_100.300_490.-10_890.220")
  open_and_wait(tab)
  expect goals(tab)[0] == "4 of 5" and status(tab).contains("The rain got to the baker.")
  ends = points_of(tab, ".leak").chunks(2).list().map(stroke => stroke[1])
  expect ends.size == 7 and ends.all(it => 8925 <= it.x <= 9675 and 6200 < it.y < 8250)
}

test "street 287 is won by the starting frame" {
  tab = open_street(287, starting_frame)
  open_and_wait(tab)
  expect tab.texts(css("h2")) == ["Drizzle Wharf"]
  expect is_won(tab)
}

// On street 7, this tent's peak is at 12,000 and 8800, above the window box from 11,300 to 12,700.
test "a thirsty bed is marked, with the rain that's kept from it" {
  tab = open_street(7, "3_500.300")
  open_and_wait(tab)
  expect goals(tab)[1] == "2 of 3"
  expect tab.count(css(`.mark:not(.good)[transform="translate(12000 8980)"]`)) == 1
  drought = points_of(tab, ".drought")
  expect drought[1] == at(11_300, 7600) and drought.last() == at(12_700, 7600)
  expect drought.chunks(2).list().all(ends => ends[0].y >= 8800)
}

// The opening takes 1.9 s, and the rain 1.3 s more.
test "a shower that was called off doesn't hurry the next, or save a win" {
  tab = open_tab("/")
  tab.set_frame_rate(20)
  widen(tab, 2)
  tab.click("Open the umbrella")
  wait(each(1500ms, 3s))
  tab.click("Start over")
  tab.click("Open the umbrella")
  wait(3s)
  expect goals(tab) == ["? of 4", "? of 2"] and tab.is_visible("Here it comes…")

  // Nor does another press start it over.
  tab.press("o")
  wait(500ms)
  expect goals(tab) == ["2 of 4", "2 of 2"] and tab.is_visible("0 solved")
}

test "picking up a corner ends the shower, even before it moves" {
  tab = open_tab("/")
  tab.click("Open the umbrella")
  wait(2500ms)
  expect tab.count(css(".rain")) == 1
  tab.click("Corner 1")
  expect tab.count(css(".rain")) == 0
}
