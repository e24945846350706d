import test_tabs { css, open_tab, role, wait }

with test_tabs

test "the instructions open by button or by key, and close again" {
  tab = open_tab("/")
  tab.click("How to play")
  expect tab.has_text(role(:dialog), "1,500 segments")
  tab.click("Got it")
  expect tab.count(role(:dialog)) == 0
  tab.press("?")
  expect tab.count(role(:dialog)) == 1
}

test "the instructions explain the workshop, sharing and friends' streets" {
  tab = open_tab("/")
  tab.click("How to play")
  for words in ["Copy to the workshop", "0.1 m", "Share this street", "Friends' streets"] {
    expect tab.has_text(role(:dialog), words)
  }
}

test "the instructions explain Even up, and list its key" {
  tab = open_tab("/")
  tab.click("How to play")
  expect tab.has_text(role(:dialog), "Even up makes the frame's second half the mirror image")
  listed = tab.texts(css("dialog dt")).find("Even up the frame") else panic("it isn't listed")
  expect tab.texts(css("dialog dd"))[listed] == "E"
}

test "the instructions open at their top, in a window that's too short for them" {
  tab = open_tab("/")
  tab.resize(360, 640)
  tab.click("How to play")
  wait(1s)
  expect tab.bounding_box(css("dialog h2")).y > 0.0
}
