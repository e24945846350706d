import test_tabs { css, open_tab }
import ./page_helpers { points_of, segment_count }
import ./rules/helpers { at }
import ./samples { starting_corners }

with test_tabs

test "the outline has as many segments as the page says" {
  tab = open_tab("/")
  expect segment_count(tab) == "243 of 1,500 segments"
  expect tab.texts(css(".steps small")) == [3, 9, 27, 81, 243].map(n => "{n} segments")
  expect points_of(tab, ".outline").size == 244

  tab.click("Unfold 3 times")
  expect segment_count(tab) == "81 of 1,500 segments" and tab.count(css(".steps li")) == 4
  outline = points_of(tab, ".outline")
  expect outline.size == 82

  // The frame's own corners are still on the outline, and so is the first corner of its top's copy.
  expect [0, 27, 54, 81].map(i => outline[i])
    == [at(8000, 4800)] + starting_corners + [at(16_000, 4800)]
  expect outline[36] == at(11_154, 7486)
}

test "two umbrellas take twice the segments" {
  tab = open_tab("/")
  for _ in 0..4 { tab.click("Next street") }
  expect segment_count(tab) == "486 of 1,500 segments" and points_of(tab, ".outline").size == 488
  expect tab.texts(css(".steps small")).last() == "243 segments each"
}
