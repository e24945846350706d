import test_tabs { css, role }
import ./page_helpers {
  add_piece, goals, notices, open_and_wait, open_street, open_workshop, remove_piece, segment_count,
  status, whereabouts,
}

with test_tabs

test "a new piece is chosen and ready to move, and adding it is one step" {
  tab = open_workshop()
  (noun, name, drawn, count) = each(
    ("Dog", "Dog", ".person", 5),
    ("Child", "Child 2", ".person", 5),
    ("Bed", "Bed 3", ".bed", 3),
    ("Lamppost", "Lamppost", ".lamp", 1),
    ("Umbrella", "Umbrella 2", ".shaft", 2),
  )
  add_piece(tab, noun)
  expect tab.count(css(drawn)) == count and tab.is_focused(role(:button, name))
  before = whereabouts(tab)
  tab.press("right")
  expect whereabouts(tab) != before
  for _ in 0..2 { tab.click("Undo") }
  expect tab.count(css(drawn)) == count - 1 and tab.is_disabled("Undo")
  expect whereabouts(tab) == "Drag anything in the street."
}

test "no more can be added than a street may have" {
  tab = open_workshop()
  (noun, room) = each(("Baker", 4), ("Bed", 3), ("Lamppost", 4), ("Umbrella", 2))
  for _ in 0..room { add_piece(tab, noun) }
  tab.click("Add a piece")
  expect tab.is_disabled(role(:menuitem, noun))
  expect tab.is_disabled(role(:menuitem, "Dog")) == (noun == "Baker")
}

test "the last person and the first umbrella can't be removed" {
  tab = open_workshop()
  for name in ["Duchess", "Postman", "Bed 2, left end"] { remove_piece(tab, name) }
  for name in ["Child", "Bed"] { tab.press_in(role(:button, name), "delete") }
  add_piece(tab, "Umbrella")
  (name, reason) = each(
    ("Inventor", "A street needs at least one person."),
    ("Umbrella 1", "The first umbrella has the handles, so it stays."),
  )
  tab.press_in(name, "delete")
  expect notices(tab) == [reason] and tab.is_disabled("Remove piece")
  expect [".person", ".bed", ".shaft"].map(it => tab.count(css(it))) == [1, 0, 2]
  open_and_wait(tab)
  expect status(tab) == "Not a drop out of place! Everyone is dry."
}

test "a piece can be chosen from the list, and moved by buttons" {
  tab = open_workshop()
  expect tab.is_disabled("Move left") and tab.is_disabled("Remove piece")
  tab.click("Chosen piece")
  tab.click(role(:option, "Umbrella, right tip"))
  expect whereabouts(tab) == "16.00 m along and 4.80 m up"
  for way in ["left", "left", "right", "up", "up", "up", "down"] { tab.click("Move {way}") }
  expect whereabouts(tab) == "15.90 m along and 5.00 m up"
}

test "the menus work by keyboard, and their keys do nothing else" {
  tab = open_workshop()
  tab.focus("Postman")
  tab.press_in("Chosen piece", "down")
  for key in ["up", "delete", "a", "e", "o", "enter"] { tab.press(key) }
  expect tab.is_focused(role(:button, "Child")) and tab.is_disabled("Undo")
  expect tab.is_visible("Open the umbrella")
  tab.press_in("Add a piece", "down")
  for key in ["l", "enter"] { tab.press(key) }
  expect goals(tab).size == 3 and segment_count(tab) == "243 of 1,500 segments"
}

test "the workshop fits a phone, a tablet and a laptop, and its tools stay off the street" {
  tab = open_street(12, "3_500.300")
  tab.click("Copy to the workshop")
  tab.focus("Umbrella, right tip")
  for (width, height) in [(360, 700), (820, 1100), (1366, 660)] {
    tab.resize(width, height)
    (picture, tools) = (tab.bounding_box(css("#stage")), tab.bounding_box(css(".piece-tools")))
    button = tab.bounding_box("Open the umbrella")
    expect not tab.overflows_horizontally(css("html")) and not tools.overlaps(picture)
    expect max(tools.y + tools.height, button.y + button.height) <= F64(height)
  }
}
