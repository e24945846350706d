import test_tabs { BrowserTab, css, open_tab }
import ./page_helpers {
  are_near, corners, drag, goals, is_won, open_and_wait, open_phone, open_street, open_workshop,
  point_to, points_of, postman, press_times, pull, status, whereabouts,
}
import ./rules/geometry { Point }
import ./rules/helpers { at }

with test_tabs

test "a balcony and a lantern are raised by the keys, and judged where they are" {
  tab = open_street(6, "3_320.80_370.460_760.320")
  tab.set_frame_rate(10)
  tab.click("Copy to the workshop")
  tab.focus("Baker")
  expect whereabouts(tab) == "13.20 m along and 7.20 m up"
  press_times(tab, "up", 10)
  open_and_wait(tab)
  expect whereabouts(tab).ends_with("8.20 m up") and is_won(tab)
  tab.press("up")
  open_and_wait(tab)
  expect whereabouts(tab).ends_with("8.30 m up")
    and status(tab).contains("The rain got to the baker.")

  tab.click("Undo")
  tab.focus("Lamppost 2, lantern")
  expect whereabouts(tab) == "14.80 m along and 6.00 m up"
  press_times(tab, "shift+up", 3)
  expect whereabouts(tab).ends_with("7.50 m up") and goals(tab) == ["? of 4", "? of 2", "2 of 2"]
  tab.press("up")
  expect whereabouts(tab).ends_with("7.60 m up") and goals(tab) == ["? of 4", "? of 2", "1 of 2"]
}

test "drags stop at the limits, leave the corners in reach, and are kept" {
  set_time_limit(120s)
  tab = open_workshop()
  drag(tab, at(16_750, 900), at(25_000, 1000))
  expect whereabouts(tab) == "23.65 m along and 0.00 m up"
  drag(tab, at(4400, 200), at(100, 200))
  expect whereabouts(tab) == "1.80 m to 2.30 m along and 0.00 m up"

  // Either tip lifts both corners, so the one that goes first uses up all the room.
  for x in each([8000, 16_000], [16_000, 8000]) { drag(tab, at(x, 4800), at(x, 14_500)) }
  rib = points_of(tab, ".rib")
  expect max(rib[0].y, rib[3].y) > 12_000 and rib.map(it => it.y).max() == 13_850

  for is_starting_over in [false, true] {
    if is_starting_over { tab.click("Start over") }
    for i, corner in corners(tab) {
      lower = at(corner.x, corner.y - 600)
      drag(tab, corner, lower)
      expect are_near([corners(tab)[i]], [lower])
    }
  }

  left = points_of(tab, ".rib")
  expect left[0] == rib[0] and left[3] == rib[3]
  tab.reload()
  expect points_of(tab, ".rib") == left and postman(tab) == "translate(23650 0) scale(10)"
  tab.focus("Bed 1")
  expect whereabouts(tab) == "1.80 m to 2.30 m along and 0.00 m up"
}

test "a press only chooses a piece, and a whole drag is one step that takes the verdict" {
  tab = open_workshop()
  open_and_wait(tab)
  drag(tab, at(16_750, 900), at(16_750, 900))
  expect whereabouts(tab) == "16.75 m along and 0.00 m up"
  expect goals(tab) == ["4 of 4", "2 of 2"] and tab.is_disabled("Undo")

  pull(tab, at(16_750, 900), at(18_000, 3000))
  point_to(tab, at(19_000, 5900))
  tab.pointer_up()
  expect goals(tab) == ["? of 4", "? of 2"] and tab.count(css(".railing")) == 1
  tab.click("Undo")
  expect postman(tab) == "translate(16750 0) scale(10)" and tab.is_disabled("Undo")
}

fn postmans_feet(tab: BrowserTab) -> Point? {
  (x, y) = (try postman(tab)?.strip_prefix("translate(")).cut(')').0.cut(' ')
  at(try x.to_int(), try (try y).to_int())
}

// A pixel is about 27 mm at this size.
test "someone stays on the pavement until they're lifted by 250 mm, and then moves freely" {
  tab = open_tab("/")
  tab.click("Build a street")
  var feet = at(16_750, 0)
  for (by, floor) in [(at(1000, 200), 0), (at(0, 300), 300), (at(0, 100), 400)] {
    chest = feet.plus(at(0, 900))
    drag(tab, chest, chest.plus(by))
    feet = postmans_feet(tab) else panic("the postman isn't drawn")
    expect (feet.x - 17_750).abs() <= 27 and (feet.y - floor).abs() <= 27
    expect tab.count(css(".postman .railing")) == (if floor == 0 { 0 } else { 1 })
  }
}

test "Escape, Undo or leaving the workshop cancels a piece's drag" {
  tab = open_workshop()
  pull(tab, at(16_750, 900), at(19_000, 900))
  expect postman(tab) != "translate(16750 0) scale(10)"
  key = each("escape", "ctrl+z", "enter")
  if key == "enter" { tab.focus("Next street") }
  tab.press(key)
  point_to(tab, at(20_000, 900))
  tab.pointer_up()
  if key == "enter" { tab.click("Build a street") }
  expect postman(tab) == "translate(16750 0) scale(10)" and tab.is_disabled("Undo")
}

test "a finger drags a piece on a phone" {
  tab = open_phone("/", 360, 700)
  tab.tap("Build a street")
  tab.finger_down(css("#stage"), 20_900.0, -700.0)
  tab.finger_move(css("#stage"), 23_800.0, -800.0)
  tab.finger_up()
  expect whereabouts(tab) == "21.40 m to 24.00 m along and 0.00 m up"
}

test "only the workshop's pieces can be moved" {
  tab = open_workshop()
  tab.focus("Postman")
  expect tab.count(css(".grip[tabindex]")) == 13
  tab.click("Next street")
  tab.press("right")
  expect tab.count(css(".grip")) == 0 and postman(tab) == "translate(16750 0) scale(10)"
}

test "a person and a bed are drawn and marked at any height, with a balcony and a house" {
  tab = open_workshop()
  tab.set_frame_rate(10)
  expect tab.count(css(".inventor .arm")) == 1
  for piece in ["Inventor", "Bed 1"] {
    tab.focus(piece)
    tab.press("up")
    press_times(tab, "shift+up", 28)
  }

  open_and_wait(tab)
  expect [".house", ".inventor .railing", ".arm"].map(it => tab.count(css(it))) == [2, 1, 0]
  expect tab.attribute(css(".inventor"), "transform") == "translate(11400 11900) scale(10)"
  expect tab.count(css(`.mark[transform$=" 13700)"]`)) == 2
}
