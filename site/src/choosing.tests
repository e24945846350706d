// Which corner is marked as chosen, and which one the keys change.
import test_tabs { BrowserTab, css, open_tab }
import ./page_helpers { corners, linked_frame, marked, open_workshop, pull }
import ./rules/helpers { at }

with test_tabs

test "after A, the keys move and remove the new corner, and not the one that has its old number" {
  tab = open_tab("/?street=1&frame=3_450.350_650.350_850.250")
  before = corners(tab)
  tab.click("Corner 3")
  tab.press("a")
  expect marked(tab) == [0] and corners(tab) == [at(9800, 6200)] + before
  tab.press("up")
  expect corners(tab) == [at(9800, 6280)] + before
  tab.press("delete")
  expect linked_frame(tab) == "3_450.350_650.350_850.250"
}

test "the keys move and remove a corner that Add corner has just made" {
  tab = open_tab("/")
  tab.click("Add corner")
  expect corners(tab) == [at(10_160, 6640), at(12_000, 6640), at(13_840, 6640)]
  tab.press("up")
  expect linked_frame(tab) == "4_270.230_500.240_730.230"
  tab.press("delete")
  expect linked_frame(tab) == "4_270.230_730.230"
}

test "the keys move and remove a corner that's just been pulled out of a plus" {
  tab = open_tab("/")
  before = corners(tab)
  pull(tab, at(12_000, 6640), at(12_000, 7600))
  tab.pointer_up()
  pulled = corners(tab)[1]
  tab.press("up")
  expect marked(tab) == [1] and corners(tab) == [before[0], at(pulled.x, pulled.y + 80), before[1]]
  tab.press("delete")
  expect corners(tab) == before
}

test "the keys in the Name field leave the chosen corner alone" {
  tab = open_workshop()
  tab.click("Add corner")
  before = corners(tab)
  tab.type("Name", "Mine")
  for key in ["up", "down", "left", "right", "delete", "backspace"] { tab.press(key) }
  expect corners(tab) == before and tab.value("Name") == "Min"
}
