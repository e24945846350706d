import test_tabs { BoundingBox, css, open_tab }
import ./page_helpers { heading, open_street }
import ./rules/geometry { street_height, street_width }

with test_tabs

test "each street has its own name, people, beds and lamps" {
  tab = open_tab("/")
  expect tab.texts(css("h2")) == ["First Drops"] and tab.is_disabled("Previous street")
  expect [".person", ".bed", ".lamp", ".house"].map(it => tab.count(css(it))) == [4, 2, 0, 0]
  tab.click("Next street")
  tab.click("Next street")
  expect tab.texts(css("h2")) == ["The Duchess's Balcony"]
  expect [".person", ".bed", ".lamp", ".house"].map(it => tab.count(css(it))) == [4, 2, 1, 1]
  expect tab.attribute(css(".duchess"), "transform") == "translate(9900 7000) scale(10)"
}

test "there are more streets past the twelfth" {
  tab = open_tab("/")
  for _ in 0..12 { tab.click("Next street") }
  expect tab.texts(css(".eyebrow")) == ["Street 13"] and tab.texts(css("h2")) == ["Brolly Close"]
  expect [".person", ".bed", ".lamp"].map(it => tab.count(css(it))) == [4, 3, 1]
}

test "the last street leads on to the first, which has none before it" {
  tab = open_street(999, "3_500.300")
  expect heading(tab) == ["Street 999", "Squall Lane"]
  tab.click("Next street")
  expect heading(tab) == ["Street 1", "First Drops"] and tab.is_disabled("Previous street")
}

test "the page fits a phone, a tablet and a laptop, with the picture and its button in view" {
  tab = open_tab("/")
  (width, height) = each((360, 700), (820, 1100), (1366, 660))
  tab.resize(width, height)
  tab.click("Hint")
  button = tab.bounding_box("Open the umbrella")
  expect not tab.overflows_horizontally(css("html")) and button.y + button.height <= F64(height)
}

// A corner can go anywhere above the pavement.
test "nothing lies over the street, at any size of window" {
  tab = open_tab("/")
  tab.click("Hint")
  for width in [360, 640, 641, 780, 896, 897, 1100, 1366, 1920] {
    for height in [500, 660, 1100] {
      tab.resize(width, height)
      picture = tab.bounding_box(css("#stage"))
      street = BoundingBox {
        ..picture,
        height: picture.width * F64(street_height) / F64(street_width),
      }

      others =
        tab.bounding_boxes(css(":is(header, main) :not(#stage, #stage *, :has(#stage), svg *)"))
      expect others.filter(it => it.overlaps(street)) == []
    }
  }
}

test "nothing breaks when someone presses things at random" {
  set_time_limit(120s)
  tab = open_tab("/")
  tab.set_frame_rate(5)
  tab.run_random_steps(150)
  expect tab.count(css("#stage")) == 1
}
