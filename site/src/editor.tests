import test_tabs { css, open_tab }
import ./page_helpers {
  are_near, corners, drag, open_phone, open_street, point_to, pull, segment_count,
}
import ./rules/helpers { at }
import ./samples { numbered_link, starting_corners }

with test_tabs

const left = starting_corners[0]
const right = starting_corners[1]

test "a corner follows the pointer until it's let go, and the drag is undone in one step" {
  tab = open_tab("/")
  pull(tab, left, at(9500, 7000))
  point_to(tab, at(9000, 8000))
  tab.pointer_up()
  point_to(tab, at(12_000, 3000))
  expect are_near(corners(tab), [at(9000, 8000), right])

  tab.click("Undo")
  expect corners(tab) == starting_corners and tab.is_disabled("Undo")
  tab.click("Redo")
  expect are_near(corners(tab), [at(9000, 8000), right])
}

test "a corner that's left at the top of the picture can be picked up again" {
  tab = open_street(10, "3_0.500_500.400")
  drag(tab, corners(tab)[0], at(1500, 13_300))
  drag(tab, corners(tab)[0], at(5000, 9000))
  expect are_near(corners(tab)[..1], [at(5000, 9000)])
}

test "a press that doesn't move a corner only chooses it" {
  tab = open_tab("/")
  tab.click("Corner 2")
  expect corners(tab) == starting_corners and tab.is_disabled("Undo")
  tab.click("Remove corner")
  expect corners(tab) == [left] and segment_count(tab) == "32 of 1,500 segments"
  expect tab.is_disabled("Remove corner")
}

test "a plus is pulled out into a new corner" {
  tab = open_tab("/")
  drag(tab, at(12_000, 6640), at(12_500, 9000))
  expect are_near(corners(tab), [left, at(12_500, 9000), right])
  expect segment_count(tab) == "1,024 of 1,500 segments"
  tab.click("Undo")
  expect corners(tab) == starting_corners
}

test "a second finger doesn't take over a drag, and a canceled one is put back" {
  tab = open_phone("/", 1280, 800)
  stage = css("#stage")
  tab.finger_down(stage, 10_160.0, -6640.0)
  tab.finger_down(stage, 13_840.0, -6640.0, finger: 2)
  tab.finger_move(stage, 13_840.0, -9000.0, finger: 2)
  tab.finger_up(finger: 2)
  expect corners(tab) == starting_corners

  tab.finger_move(stage, 9000.0, -8000.0)
  expect are_near(corners(tab), [at(9000, 8000), right])
  tab.cancel_touch()
  expect corners(tab) == starting_corners and tab.is_disabled("Undo")
}

test "the arrow keys move a corner, farther with Shift, and Delete removes it" {
  tab = open_tab("/")
  tab.press_in("Corner 1", "up")
  tab.press_in("Corner 1", "shift+left")
  tab.press_in("Corner 2", "right")
  tab.press_in("Corner 2", "shift+down")
  expect corners(tab) == [at(9760, 6720), at(13_920, 6240)]
  tab.press_in("Corner 1", "delete")
  expect corners(tab) == [at(13_920, 6240)]
}

const six_corners = numbered_link(1, "3_100.200_250.300_400.330_600.330_750.300_900.200")

test "the fifth of six corners can be moved" {
  tab = open_tab(six_corners)
  before = corners(tab)
  tab.press_in("Corner 5", "up")
  expect before[4] == at(14_000, 7200)
  expect corners(tab) == before[..4] + [at(14_000, 7280)] + before[5..]
}

test "the fourth of six corners can be removed, and then the umbrella opens" {
  tab = open_tab(six_corners)
  before = corners(tab)
  expect tab.is_disabled("Open the umbrella")
  tab.focus("Corner 4")
  tab.click("Remove corner")
  expect corners(tab) == before[..3] + before[4..]
  expect segment_count(tab) == "1,296 of 1,500 segments" and tab.is_enabled("Open the umbrella")
}

test "the page carries out a move and a removal for every corner" {
  bend = each(0..6)
  tab = open_tab(six_corners)
  var expected = corners(tab)
  tab.press_in("Corner {bend + 1}", "right")
  expected[bend].x += 80
  expect corners(tab) == expected
  tab.press_in("Corner {bend + 1}", "delete")
  _ = expected.remove(bend)
  expect corners(tab) == expected
}

test "Add corner splits the longest segment, and Remove corner needs one to be chosen" {
  tab = open_tab("/")
  tab.click("Remove corner")
  expect tab.is_visible("Choose a corner first, by pressing it.")
  tab.click("Add corner")
  expect corners(tab) == [left, at(12_000, 6640), right]
  tab.click("Remove corner")
  expect corners(tab) == starting_corners
}

test "a corner that holds a long frame together isn't removed" {
  tab = open_tab("/")
  for _ in 0..2 { tab.press_in("Corner 2", "shift+right") }
  tab.focus("Corner 1")
  tab.click("Remove corner")
  expect corners(tab).size == 2 and tab.has_text(css(".toast"), "too far apart")
}

test "Start over can be undone, but Undo doesn't reach into another street" {
  tab = open_tab("/")
  tab.click("Add corner")
  tab.click("Start over")
  expect corners(tab) == starting_corners
  tab.click("Undo")
  expect corners(tab).size == 3
  tab.click("Next street")
  expect tab.is_disabled("Undo") and tab.is_disabled("Redo")
}
