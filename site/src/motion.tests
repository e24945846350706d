import test_tabs { BrowserTab, css, open_tab, wait }
import ./page_helpers { points_of }
import ./rules/canopy
import ./rules/geometry { Point }
import ./rules/puzzle { design }
import ./rules/town { town }

with test_tabs

fn drawn(tab: BrowserTab) -> List<Point> { points_of(tab, ".outline")[1..].list() }

// The canopy after the first corner has gone up by 400 mm.
fn raised() -> List<Point> {
  opened = canopy.open(design([(270, 280), (730, 230)], 4), town[0].street.spans) catch _ {
    panic("it's refused")
  }

  opened.segments.map(it => it.to)
}

test "the frame moves at once, and its copies catch up" {
  tab = open_tab("/")
  wait(1s)
  tab.press_in("Corner 1", "shift+up")
  expect drawn(tab)[80] == raised()[80] and drawn(tab) != raised()
  wait(2s)
  expect drawn(tab) == raised()
}

test "the umbrella opens one unfolding at a time, and then it rains" {
  tab = open_tab("/")
  tab.click("Open the umbrella")
  wait(200ms)
  for count in [3, 9, 27, 81, 243] {
    expect drawn(tab).size == count and tab.count(css(".rain")) == 0
    wait(380ms)
  }

  expect tab.count(css(".rain")) == 1
}

test "a change in the middle of an opening brings back the whole canopy" {
  tab = open_tab("/")
  tab.click("Open the umbrella")
  wait(500ms)
  tab.press_in("Corner 1", "shift+up")
  wait(2s)
  expect drawn(tab) == raised()
}

test "someone who asks for less motion gets no ripple and no opening" {
  tab = open_tab("/")
  tab.set_reduced_motion(true)
  wait(1s)
  tab.press_in("Corner 1", "shift+up")
  wait(50ms)
  expect drawn(tab) == raised()
  tab.click("Open the umbrella")
  expect tab.count(css(".rain")) == 1
}
