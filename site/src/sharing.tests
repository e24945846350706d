import test_tabs { css, open_tab }
import ./page_helpers {
  corners, heading, is_won, open_and_wait, open_street, points_of, segment_count, widen,
}
import ./rules/helpers { at }
import ./samples { dog_and_duck_link, numbered_link, winning_frame }

with test_tabs

test "a friend who follows a link sees the same street and frame" {
  tab = open_tab("/")
  tab.click("Next street")
  tab.click("Add corner")
  tab.click("Unfold 3 times")
  tab.click("Copy a link to this umbrella")
  link = tab.copied() else panic("nothing was copied")
  query = "/?street=2&frame=3_270.230_500.230_730.230"
  expect link.starts_with("http") and link.ends_with(query)

  friend = open_tab(query, browser: "friend")
  expect friend.texts(css("h2")) == ["Dog Leg Lane"] and corners(friend) == corners(tab)
  expect segment_count(friend) == "256 of 1,500 segments" and friend.address() == "/"
}

test "watching a friend's umbrella win doesn't lose one's own winning umbrella" {
  tab = open_tab("/")
  widen(tab, 2)
  open_and_wait(tab)
  tab.click("Start over")
  tab.visit(numbered_link(1, winning_frame))
  open_and_wait(tab)
  expect is_won(tab)
  tab.click("All streets")
  expect points_of(tab, ".street .cloth.depth-0")[1] == at(9360, 7440)
}

test "a link can't get a frame past the limit" {
  tab = open_street(1, "4_200.100_400.200_600.200_800.100")
  expect segment_count(tab) == "3,125 of 1,500 segments" and tab.is_disabled("Open the umbrella")
}

test "a broken link says so, and changes nothing" {
  tab = open_tab(each("/?street=2", "/?street=1000&frame=3_500.300", "/?street=2&frame=3_500"))
  expect tab.has_text(css(".toast"), "doesn't hold an umbrella")
  expect tab.texts(css("h2")) == ["First Drops"] and corners(tab).size == 2
}

test "an address that holds both kinds of link opens the numbered street" {
  tab = open_tab("{dog_and_duck_link}&street=2&frame=3_500.300")
  expect heading(tab)[0] == "Street 2" and tab.stored(:local, "umbrellas-friends") is none
}

// Both corners are as low as a link may put them, and the point between them rounds to lower still.
test "a linked frame at the picture's edge can't be changed into one that a reload loses" {
  tab = open_street(9, "3_300.-490_520.-567")
  expect [0, 1, 2].map(i => tab.count(css("#plus-{i}"))) == [1, 0, 1]
  tab.click(css("#plus-{each(0, 2)}"))
  before = corners(tab)
  tab.reload()
  expect before.size == 3 and corners(tab) == before
}

test "Add corner passes over a longest segment that can't be split" {
  tab = open_street(9, "3_-300.-280_440.-539")
  expect [0, 1, 2].map(i => tab.count(css("#plus-{i}"))) == [1, 0, 1]
  tab.click("Add corner")
  expect corners(tab).size == 3
}
