import test_tabs { BoundingBox, css, open_tab }
import ./page_helpers { open_and_wait, press_times, status }
import ./rules/geometry { street_height, street_width }

with test_tabs

test "the example in README.md runs as it's shown" {
  tab = open_tab("/")
  tab.set_frame_rate(5)
  open_and_wait(tab)
  expect status(tab)
    == "Not quite. The rain got to the duchess and the postman. Move a corner, and try again."
  for (corner, outward) in [("Corner 1", "shift+left"), ("Corner 2", "shift+right")] {
    tab.click(corner)
    for key in ["shift+up", outward] { press_times(tab, key, 2) }
  }

  open_and_wait(tab)
  expect status(tab)
    == "Not a drop out of place! Everyone is dry, and the tulips have had their drink."
}

test "the page fits a phone, a tablet and a laptop, with the picture and its button in view" {
  tab = open_tab("/")
  (width, height) = each((360, 700), (820, 1100), (1366, 660))
  tab.resize(width, height)
  tab.click("Hint")
  button = tab.bounding_box("Open the umbrella")
  expect not tab.overflows_horizontally(css("html")) and button.y + button.height <= F64(height)
}

// A corner can go anywhere above the pavement.
test "nothing lies over the street, at any size of window" {
  tab = open_tab("/")
  tab.click("Hint")
  for width in [360, 640, 641, 780, 896, 897, 1100, 1366, 1920] {
    for height in [500, 660, 1100] {
      tab.resize(width, height)
      picture = tab.bounding_box(css("#stage"))
      street = BoundingBox {
        ..picture,
        height: picture.width * F64(street_height) / F64(street_width),
      }

      others =
        tab.bounding_boxes(css(":is(header, main) :not(#stage, #stage *, :has(#stage), svg *)"))
      expect others.filter(it => it.overlaps(street)) == []
    }
  }
}

test "nothing breaks when someone presses things at random" {
  set_time_limit(120s)
  tab = open_tab("/")
  tab.set_frame_rate(5)
  tab.run_random_steps(150)
  expect tab.count(css("#stage")) == 1
}
