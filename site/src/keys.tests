// The arrow keys, Delete and the shortcuts, and where they are ignored.
import test_tabs { css, open_tab, wait }
import ./page_helpers {
  corners, drag, goals, linked_frame, marked, open_street, open_workshop, postman, status,
  whereabouts,
}
import ./rules/helpers { at }
import ./samples { six_corner_frame, starting_corners, starting_frame }

with test_tabs

test "the arrow keys move a corner, farther with Shift, and Delete removes it" {
  tab = open_tab("/")
  tab.press_in("Corner 1", "up")
  tab.press_in("Corner 1", "shift+left")
  tab.press_in("Corner 2", "right")
  tab.press_in("Corner 2", "shift+down")
  expect corners(tab) == [at(9760, 6720), at(13_920, 6240)]
  tab.press_in("Corner 1", "delete")
  expect corners(tab) == [at(13_920, 6240)]
}

test "the fifth of six corners can be moved" {
  tab = open_street(1, six_corner_frame)
  before = corners(tab)
  tab.press_in("Corner 5", "up")
  expect before[4] == at(14_000, 7200)
  expect corners(tab) == before[..4] + [at(14_000, 7280)] + before[5..]
}

test "the page carries out a move and a removal for every corner" {
  corner = each(0..6)
  tab = open_street(1, six_corner_frame)
  var expected = corners(tab)
  tab.press_in("Corner {corner + 1}", "right")
  expected[corner].x += 80
  expect corners(tab) == expected
  tab.press_in("Corner {corner + 1}", "delete")
  _ = expected.remove(corner)
  expect corners(tab) == expected
}

test "after A, the keys move and remove the new corner, and not the one that has its old number" {
  tab = open_street(1, "3_450.350_650.350_850.250")
  before = corners(tab)
  tab.click("Corner 3")
  tab.press("a")
  expect marked(tab) == [0] and corners(tab) == [at(9800, 6200)] + before
  tab.press("up")
  expect corners(tab) == [at(9800, 6280)] + before
  tab.press("delete")
  expect linked_frame(tab) == "3_450.350_650.350_850.250"
}

test "the keys move and remove a corner that Add corner has just made" {
  tab = open_tab("/")
  tab.click("Add corner")
  expect corners(tab) == [starting_corners[0], at(12_000, 6640), starting_corners[1]]
  tab.press("up")
  expect linked_frame(tab) == "4_270.230_500.240_730.230"
  tab.press("delete")
  expect linked_frame(tab) == starting_frame
}

test "the keys move and remove a corner that's just been pulled out of a plus" {
  tab = open_tab("/")
  before = corners(tab)
  drag(tab, at(12_000, 6640), at(12_000, 7600))
  pulled = corners(tab)[1]
  tab.press("up")
  expect marked(tab) == [1] and corners(tab) == [before[0], at(pulled.x, pulled.y + 80), before[1]]
  tab.press("delete")
  expect corners(tab) == before
}

test "a second Delete removes nothing, since no other corner was chosen" {
  tab = open_street(1, "3_450.350_650.350_850.250")
  before = corners(tab)
  tab.press_in("Corner 2", "delete")
  for key in ["delete", "up"] { tab.press(key) }
  expect corners(tab) == [before[0], before[2]] and marked(tab) == []
}

test "the keys in the Name field leave the chosen corner alone" {
  tab = open_workshop()
  tab.click("Add corner")
  before = corners(tab)
  tab.type("Name", "Mine")
  for key in ["up", "down", "left", "right", "delete", "backspace"] { tab.press(key) }
  expect corners(tab) == before and tab.value("Name") == "Min"
}

test "the arrow keys move one thing, and leave a field alone" {
  tab = open_workshop()
  tab.focus("Postman")
  tab.press_in("Name", "left")
  tab.press_in("Corner 1", "right")
  expect postman(tab) == "translate(16750 0) scale(10)"
  expect whereabouts(tab) == "9.36 m along and 7.52 m up"
}

test "the keys add a corner, undo, redo and open the umbrella" {
  tab = open_tab("/")
  tab.press("a")
  tab.press("ctrl+z")
  expect corners(tab).size == 2
  tab.press("ctrl+shift+z")
  expect corners(tab).size == 3
  tab.press("o")
  wait(5s)
  expect goals(tab)[1] == "2 of 2"
}

test "the key doesn't open a frame that's refused" {
  tab = open_tab("/")
  for key in ["a", "a", "o"] { tab.press(key) }
  wait(5s)
  expect status(tab).starts_with("It won't open.") and tab.count(css(".rain")) == 0
}

test "Shift moves a corner 400 mm and a piece 500 mm, and Ctrl or Alt moves neither" {
  tab = open_tab("/")
  tab.click("Build a street")
  tab.click("Corner 1")
  for key in ["shift+up", "ctrl+up", "alt+up"] {
    tab.press(key)
    expect whereabouts(tab) == "10.16 m along and 7.04 m up"
  }

  tab.click("Postman")
  for key in ["shift+right", "ctrl+up", "alt+up"] {
    tab.press(key)
    expect whereabouts(tab) == "17.25 m along and 0.00 m up"
  }

  // The second press has nothing to remove.
  for _ in 0..2 {
    tab.press("backspace")
    expect [".postman", ".person", ".bed"].map(it => tab.count(css(it))) == [0, 3, 2]
    expect corners(tab) == [at(10_160, 7040), starting_corners[1]]
  }
}

test "the keys leave the chosen corner alone while the map or the instructions are open" {
  tab = open_tab("/")
  tab.click("Corner 2")
  for (opener, closer) in [("All streets", "Close"), ("How to play", "Got it")] {
    tab.click(opener)
    for key in ["up", "delete"] { tab.press(key) }
    tab.click(closer)
    expect corners(tab) == starting_corners and marked(tab) == [1]
  }

  tab.press("up")
  expect linked_frame(tab) == "4_270.230_730.240"
  tab.press("backspace")
  expect linked_frame(tab) == "4_270.230"
}
