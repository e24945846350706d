import test_tabs { css, open_tab, wait }
import ./page_helpers {
  corners, draft_notice, notices, open_and_wait, points_of, pull, segment_count, status, widen,
}
import ./rules/helpers { at }

with test_tabs

test "a friend who follows a link sees the same street and frame" {
  tab = open_tab("/")
  tab.click("Next street")
  tab.click("Add corner")
  tab.click("Unfold 3 times")
  tab.click("Copy a link to this umbrella")
  link = tab.copied() else panic("nothing was copied")
  query = "/?street=2&frame=3_270.230_500.230_730.230"
  expect link.starts_with("http") and link.ends_with(query)

  friend = open_tab(query, browser: "friend")
  expect friend.texts(css("h2")) == ["Dog Leg Lane"] and corners(friend) == corners(tab)
  expect segment_count(friend) == "256 of 1,500 segments" and friend.address() == "/"
}

test "looking at a link doesn't lose one's own draft" {
  tab = open_tab("/")
  tab.click("Add corner")
  tab.visit("/?street=1&frame=3_500.300")
  expect corners(tab).size == 1
  if each(true, false) { tab.click("Undo") } else { tab.reload() }
  expect corners(tab).size == 3
}

test "Undo and Redo don't put a linked frame in place of one's own draft" {
  tab = open_tab("/")
  tab.click("Add corner")
  tab.visit("/?street=1&frame=3_500.300")
  for key in each(["ctrl+z", "ctrl+shift+z"], ["a", "ctrl+z"]) { tab.press(key) }
  expect corners(tab).size == 1
  tab.reload()
  expect corners(tab).size == 3
}

test "dragging a linked frame makes it the draft, until that's undone" {
  tab = open_tab("/")
  tab.click("Add corner")
  tab.visit("/?street=1&frame=3_500.300")
  pull(tab, corners(tab)[0], at(11_000, 8000))
  tab.pointer_up()
  is_undone = each(false, true)
  if is_undone { tab.click("Undo") }
  tab.reload()
  expect corners(tab).size == (if is_undone { 3 } else { 1 })
}

test "the first change to a linked frame says so, if it replaces a draft of one's own" {
  tab = open_tab("/")
  has_draft = each(true, false)
  if has_draft { tab.press_in("Corner 1", "up") }
  tab.visit("/?street=1&frame=3_160.340_820.360")
  expect notices(tab) == []
  tab.press_in("Corner 1", "up")
  expect notices(tab) == (if has_draft { [draft_notice] } else { [] })
  wait(6s)
  tab.press_in("Corner 1", "up")
  expect notices(tab) == []
}

test "a link to one's own draft leaves nothing to undo" {
  expect open_tab("/?street=1&frame=4_270.230_730.230").is_disabled("Undo")
}

test "watching a friend's umbrella win doesn't lose one's own winning umbrella" {
  tab = open_tab("/")
  widen(tab, 2)
  open_and_wait(tab)
  tab.click("Start over")
  tab.visit("/?street=1&frame=4_160.340_820.360")
  open_and_wait(tab)
  expect status(tab).starts_with("Not a drop out of place!")
  tab.click("All streets")
  expect points_of(tab, ".street .cloth.depth-0")[1] == at(9360, 7440)
}

test "a link can't get a frame past the limit" {
  tab = open_tab("/?street=1&frame=4_200.100_400.200_600.200_800.100")
  expect segment_count(tab) == "3,125 of 1,500 segments" and tab.is_disabled("Open the umbrella")
}

test "a broken link says so, and changes nothing" {
  tab = open_tab(each("/?street=2", "/?street=1000&frame=3_500.300", "/?street=2&frame=3_500"))
  expect tab.has_text(css(".toast"), "doesn't hold an umbrella")
  expect tab.texts(css("h2")) == ["First Drops"] and corners(tab).size == 2
}

// Both corners are as low as a link may put them, and the point between them rounds to lower still.
test "a linked frame at the picture's edge can't be changed into one that a reload loses" {
  tab = open_tab("/?street=9&frame=3_300.-490_520.-567")
  expect [0, 1, 2].map(i => tab.count(css("#plus-{i}"))) == [1, 0, 1]
  tab.click(css("#plus-{each(0, 2)}"))
  before = corners(tab)
  tab.reload()
  expect before.size == 3 and corners(tab) == before
}

test "Add corner passes over a longest segment that can't be split" {
  tab = open_tab("/?street=9&frame=3_-300.-280_440.-539")
  expect [0, 1, 2].map(i => tab.count(css("#plus-{i}"))) == [1, 0, 1]
  tab.click("Add corner")
  expect corners(tab).size == 3
}
