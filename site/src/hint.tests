import test_tabs { css, open_tab, wait }
import ./page_helpers { are_near, corners, drag, hint_corners, open_and_wait, status }
import ./samples { winning_corners }

with test_tabs

test "tracing the hint solves the street, and the next street's hint starts hidden" {
  tab = open_tab("/")
  tab.click("Hint")
  expect tab.is_visible("The inventor's sketch has 2 corners, and unfolds 4 times.")
  traced = hint_corners(tab)
  expect traced == winning_corners
  for i, corner in corners(tab) { drag(tab, corner, traced[i]) }

  expect are_near(corners(tab), traced)
  open_and_wait(tab)
  tab.click("On to the next street")
  expect tab.count(css(".sketch")) == 0
}

test "the hint can be seen after a shower that went badly" {
  tab = open_tab("/")
  open_and_wait(tab)
  tab.press("h")
  expect tab.is_visible(css(".sketch")) and tab.count(css(".rain")) == 1
}

test "asking for the hint during the opening or the rain calls the shower off" {
  tab = open_tab("/")
  tab.press("o")
  wait(each(500ms, 2500ms))
  tab.press("h")
  expect tab.is_visible(css(".sketch")) and tab.is_visible("Open the umbrella")
}

test "the hint hides for a shower and comes back with the verdict, which Hint leaves standing" {
  tab = open_tab("/")
  for _ in 0..2 { tab.click("Next street") }
  tab.click("Hint")
  tab.click("Open the umbrella")
  wait(2500ms)
  expect tab.count(css(".rain")) == 1 and not tab.is_visible(css(".sketch"))
  wait(2500ms)
  verdict = "Not quite. The rain got to the duchess and the child. Move a corner, and try again."
  expect status(tab) == verdict and tab.is_visible(css(".sketch"))
  for is_shown in [false, true] {
    tab.click("Hint")
    expect status(tab) == verdict and tab.is_visible(css(".sketch")) == is_shown
  }
}
