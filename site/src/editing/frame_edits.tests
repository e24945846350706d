import test_tabs { css, open_tab }
import ../page_helpers { corners, open_street, segment_count }
import ../rules/helpers { at }
import ../samples { six_corner_frame, starting_corners }

with test_tabs

const left = starting_corners[0]
const right = starting_corners[1]

test "the fourth of six corners can be removed, and then the umbrella opens" {
  tab = open_street(1, six_corner_frame)
  before = corners(tab)
  expect tab.is_disabled("Open the umbrella")
  tab.focus("Corner 4")
  tab.click("Remove corner")
  expect corners(tab) == before[..3] + before[4..]
  expect segment_count(tab) == "1,296 of 1,500 segments" and tab.is_enabled("Open the umbrella")
}

test "Add corner splits the longest segment, and Remove corner needs one to be chosen" {
  tab = open_tab("/")
  tab.click("Remove corner")
  expect tab.is_visible("Choose a corner first, by pressing it.")
  tab.click("Add corner")
  expect corners(tab) == [left, at(12_000, 6640), right]
  tab.click("Remove corner")
  expect corners(tab) == starting_corners
}

test "a corner that holds a long frame together isn't removed" {
  tab = open_tab("/")
  for _ in 0..2 { tab.press_in("Corner 2", "shift+right") }
  tab.focus("Corner 1")
  tab.click("Remove corner")
  expect corners(tab).size == 2 and tab.has_text(css(".toast"), "too far apart")
}
