// Getting around the page with a finger, however the phone is held.
import test_tabs { BrowserTab, css }
import ./page_helpers { are_near, corners, is_in_window, middles, open_phone, whereabouts }
import ./rules/geometry { Point, street_width }
import ./rules/helpers { at }
import ./samples { numbered_link, starting_corners }

with test_tabs

fn scrolled(tab: BrowserTab) -> F64 { -tab.bounding_box(css("body")).y }

// A step on the picture would scroll it into view anyway. This returns how far down the page is.
fn scroll_to_street(tab: BrowserTab) -> F64 {
  tab.scroll_by(css("header"), 0.0, tab.bounding_box(css("#stage")).y - 10.0)
  scrolled(tab)
}

// Slides a finger up or down from a height in the window, whatever is there. On street 1, it passes
// between the first bed and the duchess.
fn swipe(tab: BrowserTab, y: Int, down: Int) {
  picture = tab.bounding_box(css("#stage"))
  (x, top) = (picture.x + picture.width * 0.235, scrolled(tab))
  tab.finger_down(css("body"), x, top + F64(y))
  tab.finger_move(css("body"), x, top + F64(y + down))
  tab.finger_up()
}

// Drags what's at a point of the street up by 30 px, and returns how many millimeters that is.
fn raise(tab: BrowserTab, from: Point) -> Int {
  by = 30.0 * F64(street_width) / tab.bounding_box(css("#stage")).width
  tab.finger_down(css("#stage"), F64(from.x), F64(-from.y))
  tab.finger_move(css("#stage"), F64(from.x), F64(-from.y) - by)
  tab.finger_up()
  by.round().to_int_clamped()
}

test "on a phone that's held sideways, the street fits, and swipes lead away from it and back" {
  set_time_limit(120s)
  (width, height) = each((640, 360), (667, 375), (844, 390))
  tab = open_phone("/", width, height)
  is_building = each(false, true)
  if is_building { tab.tap("Build a street") }
  top = scroll_to_street(tab)
  expect is_in_window(tab.bounding_box(css("#stage")), width, height)

  by = raise(tab, starting_corners[0])
  expect are_near(corners(tab), [starting_corners[0].plus(at(0, by)), starting_corners[1]])
  if is_building {
    _ = raise(tab, at(16_750, 900))
    expect tab.count(css(".postman .railing")) == 1
  }

  expect scrolled(tab) == top

  for _ in 0..2 { swipe(tab, height / 2, -height / 3) }
  for button in ["Open the umbrella"] + (if is_building { ["Add a piece"] } else { [] }) {
    expect is_in_window(tab.bounding_box(button), width, height)
  }

  for _ in 0..3 { swipe(tab, height / 3, height / 2) }
  expect is_in_window(tab.bounding_box(css("header")), width, height)
}

const screens: List<(Int, Int)> = [(344, 568), (360, 640), (390, 844), (430, 932)]

test "however a phone is held, the street fits, and swipes bring every button into view" {
  set_time_limit(120s)
  (short, long) = screens[each(0..screens.size)]
  (width, height) = each((short, long), (long, short))
  tab = open_phone("/", width, height)
  tab.set_frame_rate(10)
  tab.tap(each("Hint", "Build a street"))
  tab.scroll_by(css("main"), 0.0, -2000.0)
  expect tab.bounding_box(css("#stage")).height <= F64(height)
  expect not tab.overflows_horizontally(css("html"))

  var is_seen = tab.bounding_boxes(css("button")).map(_ => false)
  loop {
    for i, button in tab.bounding_boxes(css("button")) {
      if is_in_window(button, width, height) { is_seen[i] = true }
    }

    top = scrolled(tab)
    swipe(tab, height * 3 / 4, -height / 2)
    if scrolled(tab) == top { break }
  }

  expect is_seen.find(false) is none
}

// One more corner fills this frame, so each + goes away under the finger that presses it.
const five_corners = numbered_link(1, "3_0.300_200.500_500.550_800.500_1000.300")

test "a finger on a corner, a plus or a piece never scrolls the page" {
  set_time_limit(120s)
  tab = open_phone(five_corners, 844, 390)
  tab.tap("Copy to the workshop")
  top = scroll_to_street(tab)
  for handle in middles(tab, each(".corner", ".plus", ".grip")) {
    _ = raise(tab, handle)
    expect scrolled(tab) == top
    tab.press("ctrl+z")
  }
}

test "a handle that's partly out of the window is dragged where it is" {
  tab = open_phone("/", 844, 390)
  tab.tap("Build a street")
  handle = each("Corner 1", "Postman")
  top = scroll_to_street(tab)
  box = tab.bounding_box(handle)
  (x, y) = (box.x + box.width / 2.0, (top + box.y + box.height / 2.0).round())
  tab.scroll_by(css("#stage"), 0.0, y - 5.0 - top)
  tab.finger_down(css("body"), x, y)
  tab.finger_move(css("body"), x + 30.0, y)
  tab.finger_up()
  expect scrolled(tab) == y - 5.0 and tab.bounding_box(handle).x > box.x + 25.0
}

test "a finger anywhere else in the picture scrolls it, on the hint too" {
  tab = open_phone(numbered_link(1, "3_500.-300"), 390, 700)
  tab.press("h")
  top = scroll_to_street(tab)
  _ = raise(tab, each(at(2000, 12_000), at(9280 - 380, 7520), at(12_000, 7600), at(16_750, 900)))
  expect scrolled(tab) > top and corners(tab) == [at(12_000, 2400)]
}

test "a second finger on the sky doesn't scroll the page away from a drag" {
  tab = open_phone("/", 844, 390)
  (stage, top) = (css("#stage"), scroll_to_street(tab))
  tab.finger_down(stage, 10_160.0, -6640.0)
  tab.finger_down(stage, 20_000.0, -8000.0, finger: 2)
  tab.finger_move(stage, 20_000.0, -12_000.0, finger: 2)
  tab.finger_up(finger: 2)
  tab.finger_move(stage, 9000.0, -8000.0)
  tab.finger_up()
  expect are_near(corners(tab), [at(9000, 8000), starting_corners[1]]) and scrolled(tab) == top
}

test "a piece stays chosen through a swipe to its buttons, and a tap on the sky puts it down" {
  tab = open_phone("/", 390, 844)
  tab.tap("Build a street")
  tab.tap("Postman")
  _ = raise(tab, at(3000, 10_000))
  expect whereabouts(tab) == "16.75 m along and 0.00 m up" and scrolled(tab) > 0.0
  tab.finger_down(css("#stage"), 3000.0, -10_000.0)
  tab.finger_up()
  expect whereabouts(tab) == "Drag anything in the street."
}
