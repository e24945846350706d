import test_tabs { css, open_tab, role, wait }
import ./page_helpers {
  are_near, corners, drag, goals, hint_corners, open_and_wait, point_to, pull, status,
}
import ./rules/helpers { at }
import ./samples { winning_corners }

with test_tabs

test "the instructions open by button or by key, and close again" {
  tab = open_tab("/")
  tab.click("How to play")
  expect tab.has_text(role(:dialog), "1,500 segments")
  tab.click("Got it")
  expect tab.count(role(:dialog)) == 0
  tab.press("?")
  expect tab.count(role(:dialog)) == 1
}

test "the instructions explain the workshop, sharing and friends' streets" {
  tab = open_tab("/")
  tab.click("How to play")
  for words in ["Copy to the workshop", "0.1 m", "Share this street", "Friends' streets"] {
    expect tab.has_text(role(:dialog), words)
  }
}

test "the instructions explain Even up, and list its key" {
  tab = open_tab("/")
  tab.click("How to play")
  expect tab.has_text(role(:dialog), "Even up makes the frame's second half the mirror image")
  listed = tab.texts(css("dialog dt")).find("Even up the frame") else panic("it isn't listed")
  expect tab.texts(css("dialog dd"))[listed] == "E"
}

test "the instructions open at their top, in a window that's too short for them" {
  tab = open_tab("/")
  tab.resize(360, 640)
  tab.click("How to play")
  wait(1s)
  expect tab.bounding_box(css("dialog h2")).y > 0.0
}

test "the keys add a corner, undo, redo and open the umbrella" {
  tab = open_tab("/")
  tab.press("a")
  tab.press("ctrl+z")
  expect corners(tab).size == 2
  tab.press("ctrl+shift+z")
  expect corners(tab).size == 3
  tab.press("o")
  wait(5s)
  expect goals(tab)[1] == "2 of 2"
}

test "the key doesn't open a frame that's refused" {
  tab = open_tab("/")
  for key in ["a", "a", "o"] { tab.press(key) }
  wait(5s)
  expect status(tab).starts_with("It won't open.") and tab.count(css(".rain")) == 0
}

test "Escape or Undo in the middle of a drag puts the corner back, and ends the drag" {
  tab = open_tab("/")
  before = corners(tab)
  pull(tab, at(12_000, 6640), at(12_000, 9000))
  expect corners(tab).size == 3
  tab.press(each("escape", "ctrl+z"))
  point_to(tab, at(11_000, 8000))
  tab.pointer_up()
  expect corners(tab) == before and tab.is_disabled("Undo")
}

test "tracing the hint solves the street, and the next street's hint starts hidden" {
  tab = open_tab("/")
  tab.click("Hint")
  expect tab.is_visible("The inventor's sketch has 2 corners, and unfolds 4 times.")
  traced = hint_corners(tab)
  expect traced == winning_corners
  for i, corner in corners(tab) { drag(tab, corner, traced[i]) }

  expect are_near(corners(tab), traced)
  open_and_wait(tab)
  tab.click("On to the next street")
  expect tab.count(css(".sketch")) == 0
}

test "the hint can be seen after a shower that went badly" {
  tab = open_tab("/")
  open_and_wait(tab)
  tab.press("h")
  expect tab.is_visible(css(".sketch")) and tab.count(css(".rain")) == 1
}

test "asking for the hint during the opening or the rain calls the shower off" {
  tab = open_tab("/")
  tab.press("o")
  wait(each(500ms, 2500ms))
  tab.press("h")
  expect tab.is_visible(css(".sketch")) and tab.is_visible("Open the umbrella")
}

test "the sketch hides for a shower and comes back with the verdict, which Hint leaves standing" {
  tab = open_tab("/")
  for _ in 0..2 { tab.click("Next street") }
  tab.click("Hint")
  tab.click("Open the umbrella")
  wait(2500ms)
  expect tab.count(css(".rain")) == 1 and not tab.is_visible(css(".sketch"))
  wait(2500ms)
  verdict = "Not quite. The rain got to the duchess and the child. Move a corner, and try again."
  expect status(tab) == verdict and tab.is_visible(css(".sketch"))
  for is_shown in [false, true] {
    tab.click("Hint")
    expect status(tab) == verdict and tab.is_visible(css(".sketch")) == is_shown
  }
}
