// What a press takes hold of, where corners and pluses are close together.
import test_tabs { BrowserTab, css, open_tab }
import ./page_helpers { are_near, corners, marked, middles, pull }
import ./rules/helpers { at }

with test_tabs

// At this size a pixel is 36 mm, so a plus's rim is under 6 px from its middle.
fn open_crowded() -> BrowserTab {
  tab = open_tab("/")
  tab.resize(1024, 768)
  for _ in 0..2 { tab.click("Add corner") }
  expect corners(tab).map(it => it.x) == [9080, 10_160, 12_000, 13_840]
  tab
}

const sixty_pixels = at(0, 2182)

test "a plus that's near a corner is pulled out into a new one, from its middle or its rim" {
  set_time_limit(120s)
  tab = open_crowded()
  before = corners(tab)
  pluses = middles(tab, ".plus .disc")
  expect pluses.size == 5
  for i, plus in pluses {
    for offset in [at(0, 0), at(130, 110), at(-130, -110)] {
      pull(tab, plus.plus(offset), plus.plus(offset).plus(sixty_pixels))
      tab.pointer_up()
      after = corners(tab)
      expect after.size == 5 and after[..i] + after[i + 1..] == before
      expect are_near([after[i]], [plus.plus(sixty_pixels)])
      tab.press("ctrl+z")
      expect corners(tab) == before
    }
  }
}

test "a knob that's between two pluses moves its corner, and adds none" {
  tab = open_crowded()
  var expected = corners(tab)
  pull(tab, expected[1], expected[1].plus(sixty_pixels))
  tab.pointer_up()
  expected[1] = expected[1].plus(sixty_pixels)
  expect are_near(corners(tab), expected) and marked(tab) == [1]
}
