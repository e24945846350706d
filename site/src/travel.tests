import test_tabs { css, open_tab }
import ./page_helpers { corners, heading, open_street }
import ./samples { starting_corners }

with test_tabs

test "each street has its own name, people, beds and lamps" {
  tab = open_tab("/")
  expect tab.texts(css("h2")) == ["First Drops"] and tab.is_disabled("Previous street")
  expect [".person", ".bed", ".lamp", ".house"].map(it => tab.count(css(it))) == [4, 2, 0, 0]
  tab.click("Next street")
  tab.click("Next street")
  expect tab.texts(css("h2")) == ["The Duchess's Balcony"]
  expect [".person", ".bed", ".lamp", ".house"].map(it => tab.count(css(it))) == [4, 2, 1, 1]
  expect tab.attribute(css(".duchess"), "transform") == "translate(9900 7000) scale(10)"
}

test "there are more streets past the twelfth" {
  tab = open_tab("/")
  for _ in 0..12 { tab.click("Next street") }
  expect tab.texts(css(".eyebrow")) == ["Street 13"] and tab.texts(css("h2")) == ["Brolly Close"]
  expect [".person", ".bed", ".lamp"].map(it => tab.count(css(it))) == [4, 3, 1]
}

test "the last street leads on to the first, which has none before it" {
  tab = open_street(999, "3_500.300")
  expect heading(tab) == ["Street 999", "Squall Lane"]
  tab.click("Next street")
  expect heading(tab) == ["Street 1", "First Drops"] and tab.is_disabled("Previous street")
}

test "Start over can be undone, but Undo doesn't reach into another street" {
  tab = open_tab("/")
  tab.click("Add corner")
  tab.click("Start over")
  expect corners(tab) == starting_corners
  tab.click("Undo")
  expect corners(tab).size == 3
  tab.click("Next street")
  expect tab.is_disabled("Undo") and tab.is_disabled("Redo")
}
