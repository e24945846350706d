import test_tabs { css, open_tab }
import ../page_helpers {
  are_near, corners, drag, open_phone, open_street, point_to, pull, segment_count,
}
import ../rules/helpers { at }
import ../samples { starting_corners }

with test_tabs

const left = starting_corners[0]
const right = starting_corners[1]

test "a corner follows the pointer until it's let go, and the drag is undone in one step" {
  tab = open_tab("/")
  pull(tab, left, at(9500, 7000))
  point_to(tab, at(9000, 8000))
  tab.pointer_up()
  point_to(tab, at(12_000, 3000))
  expect are_near(corners(tab), [at(9000, 8000), right])

  tab.click("Undo")
  expect corners(tab) == starting_corners and tab.is_disabled("Undo")
  tab.click("Redo")
  expect are_near(corners(tab), [at(9000, 8000), right])
}

test "a corner that's left at the top of the picture can be picked up again" {
  tab = open_street(10, "3_0.500_500.400")
  drag(tab, corners(tab)[0], at(1500, 13_300))
  drag(tab, corners(tab)[0], at(5000, 9000))
  expect are_near(corners(tab)[..1], [at(5000, 9000)])
}

test "a press that doesn't move a corner only chooses it" {
  tab = open_tab("/")
  tab.click("Corner 2")
  expect corners(tab) == starting_corners and tab.is_disabled("Undo")
  tab.click("Remove corner")
  expect corners(tab) == [left] and segment_count(tab) == "32 of 1,500 segments"
  expect tab.is_disabled("Remove corner")
}

test "a plus is pulled out into a new corner" {
  tab = open_tab("/")
  drag(tab, at(12_000, 6640), at(12_500, 9000))
  expect are_near(corners(tab), [left, at(12_500, 9000), right])
  expect segment_count(tab) == "1,024 of 1,500 segments"
  tab.click("Undo")
  expect corners(tab) == starting_corners
}

test "Escape or Undo in the middle of a drag puts the corner back, and ends the drag" {
  tab = open_tab("/")
  before = corners(tab)
  pull(tab, at(12_000, 6640), at(12_000, 9000))
  expect corners(tab).size == 3
  tab.press(each("escape", "ctrl+z"))
  point_to(tab, at(11_000, 8000))
  tab.pointer_up()
  expect corners(tab) == before and tab.is_disabled("Undo")
}

test "a second finger doesn't take over a drag, and a canceled one is put back" {
  tab = open_phone("/", 1280, 800)
  stage = css("#stage")
  tab.finger_down(stage, 10_160.0, -6640.0)
  tab.finger_down(stage, 13_840.0, -6640.0, finger: 2)
  tab.finger_move(stage, 13_840.0, -9000.0, finger: 2)
  tab.finger_up(finger: 2)
  expect corners(tab) == starting_corners

  tab.finger_move(stage, 9000.0, -8000.0)
  expect are_near(corners(tab), [at(9000, 8000), right])
  tab.cancel_touch()
  expect corners(tab) == starting_corners and tab.is_disabled("Undo")
}
