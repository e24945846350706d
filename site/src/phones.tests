// Getting around the page with a finger, however the phone is held.
import test_tabs { BrowserTab, css }
import ./page_helpers { are_near, corners, is_in_window, open_phone, whereabouts }
import ./rules/geometry { Point, street_width }
import ./rules/helpers { at }

with test_tabs

fn scrolled(tab: BrowserTab) -> F64 { -tab.bounding_box(css("body")).y }

// Slides a finger up or down from a point of the window, whatever is there.
fn swipe(tab: BrowserTab, x: Int, y: Int, down: Int) {
  top = scrolled(tab)
  tab.finger_down(css("body"), F64(x), top + F64(y))
  tab.finger_move(css("body"), F64(x), top + F64(y + down))
  tab.finger_up()
}

// Drags what's at a point of the street up by 30 px, and returns how many millimeters that is.
fn raise(tab: BrowserTab, from: Point) -> Int {
  by = 30.0 * F64(street_width) / tab.bounding_box(css("#stage")).width
  tab.finger_down(css("#stage"), F64(from.x), F64(-from.y))
  tab.finger_move(css("#stage"), F64(from.x), F64(-from.y) - by)
  tab.finger_up()
  by.round().to_int_clamped()
}

test "on a phone that's held sideways, the street fits, and swipes lead away from it and back" {
  set_time_limit(120s)
  (width, height) = each((640, 360), (667, 375), (844, 390))
  tab = open_phone("/", width, height)
  is_building = each(false, true)
  if is_building { tab.tap("Build a street") }
  tab.scroll_by(css("header"), 0.0, tab.bounding_box(css("#stage")).y - 10.0)
  expect is_in_window(tab.bounding_box(css("#stage")), width, height)

  top = scrolled(tab)
  by = raise(tab, at(10_160, 6640))
  expect are_near(corners(tab), [at(10_160, 6640 + by), at(13_840, 6640)])
  if is_building {
    _ = raise(tab, at(16_750, 900))
    expect tab.count(css(".postman .railing")) == 1
  }

  expect scrolled(tab) == top

  swipe(tab, width / 4, height / 2, -height / 2 + 20)
  for button in ["Open the umbrella"] + (if is_building { ["Add a piece"] } else { [] }) {
    expect is_in_window(tab.bounding_box(button), width, height)
  }

  for _ in 0..3 { swipe(tab, width / 4, height / 3, height / 2) }
  expect is_in_window(tab.bounding_box(css("header")), width, height)
}
