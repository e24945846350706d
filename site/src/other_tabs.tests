import test_tabs { open_tab, wait }
import ./page_helpers { corners, goals, pull, widen }
import ./rules/helpers { at }
import ./samples { starting_corners }

with test_tabs

test "two tabs keep each other's work" {
  (first, second) = (open_tab("/"), open_tab("/"))
  second.click("Next street")
  widen(first, 2)
  first.click("Open the umbrella")
  second.click("Add corner")
  wait(5s)
  second.reload()
  expect second.is_visible("1 solved") and corners(second).size == 3
}

test "a tab that was left open on a street doesn't save over what was done there since" {
  (stale, busy) = (open_tab("/"), open_tab("/"))
  stale.click("Unfold 3 times")
  busy.click("Add corner")
  widen(busy, 2)
  made = corners(busy)
  stale.press_in("Corner 1", "up")
  busy.reload()
  expect corners(busy)[1..] == made[1..]
}

test "another tab's change can be undone, and one in another street disturbs nothing" {
  (first, second) = (open_tab("/"), open_tab("/"))
  first.click("Add corner")
  second.click("Start over")
  expect corners(first).size == 2
  first.click("Undo")
  expect corners(first).size == 3 and corners(second).size == 3

  first.click("Open the umbrella")
  second.click("Next street")
  second.click("Unfold 3 times")
  wait(5s)
  expect goals(first) == ["2 of 4", "2 of 2"] and first.is_enabled("Redo")
}

test "another tab's change ends a drag, which would otherwise be saved over it" {
  (first, second) = (open_tab("/"), open_tab("/"))
  pull(first, corners(first)[1], at(15_000, 8000))
  second.press_in("Corner 1", "delete")
  first.pointer_up()
  expect corners(first) == [starting_corners[1]] and corners(second) == corners(first)
}
