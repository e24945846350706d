// Sharing a street from the workshop, and playing one that a friend has sent.
import test_tabs { BrowserTab, css, open_tab, wait }
import ./page_helpers {
  add_piece, copied_link, corners, draft_notice, goals, heading, hint_corners, notices,
  open_and_wait, open_street, open_workshop, postman, press_times, read_saved, remove_piece, rename,
  segment_count, set_wind, status, whereabouts, widen,
}
import ./samples {
  dog_and_duck, dog_and_duck_link, moved_postman_link, numbered_link, starting_corners,
  winning_corners, winning_frame, with_linked_frame,
}

with test_tabs

// Presses Share, and returns what the page says. It copies a link only if it says that it has.
fn share(tab: BrowserTab) -> Text {
  tab.set_clipboard("nothing")
  tab.click("Share this street")
  said = notices(tab).join("|")
  expect (tab.copied() != "nothing") == (said == "The link is copied.")
  wait(6s)
  said
}

fn win_and_name() -> BrowserTab {
  tab = open_workshop()
  tab.set_frame_rate(5)
  open_and_wait(tab)
  rename(tab, dog_and_duck)
  tab
}

test "a street is shared once it's won, and nothing else changes" {
  tab = open_tab("/")
  tab.click("Build a street")
  expect share(tab) == "Win your street first."
  tab.visit(numbered_link(1, winning_frame))
  tab.click("Copy to the workshop")
  expect share(tab) == "Win your street first."
  tab.click("Open the umbrella")
  expect share(tab) == "Win your street first."

  // The name counts without Enter.
  tab.type("Name", dog_and_duck)
  expect share(tab) == "The link is copied." and copied_link(tab) == dog_and_duck_link
  expect goals(tab) == ["4 of 4", "2 of 2"]
  tab.click("Next street")
  expect tab.is_visible("0 solved") and corners(tab) == starting_corners
}

test "a change takes the verdict, and the street has to be won again" {
  tab = win_and_name()
  tab.focus("Postman")
  expect whereabouts(tab) == "16.75 m along and 0.00 m up"
  tab.press("right")
  expect goals(tab) == ["? of 4", "? of 2"] and share(tab) == "Win your street first."
  press_times(tab, "right", 6)
  open_and_wait(tab)
  expect whereabouts(tab).starts_with("17.45 m")
    and status(tab).contains("The rain got to the postman.")
  expect share(tab) == "Win your street first."
  tab.click("Undo")
  open_and_wait(tab)
  expect whereabouts(tab).starts_with("17.35 m")
  expect share(tab) == "The link is copied." and copied_link(tab) == moved_postman_link

  set_wind(tab, "3, right")
  open_and_wait(tab)
  expect goals(tab) == ["3 of 4", "1 of 2"]
  expect status(tab)
    .contains("The rain got to the duchess. The canopy kept rain from 1 flower bed.")
  tab.reload()
  expect heading(tab) == ["Workshop", dog_and_duck] and tab.value("Wind") == "3"
  expect postman(tab) == "translate(17350 0) scale(10)"
  expect corners(tab) == winning_corners
  tab.click("Previous street")
  expect heading(tab) == ["Street 1", "First Drops"] and tab.count(css(".vane")) == 0
  expect postman(tab) == "translate(16750 0) scale(10)"
}

test "a street that the starting frame wins is too easy to share" {
  tab = win_and_name()
  for someone in ["Duchess", "Postman"] { remove_piece(tab, someone) }
  expect share(tab) == "Win your street first."
  open_and_wait(tab)
  expect goals(tab) == ["2 of 2", "2 of 2"]
  expect share(tab) == "Too easy: the starting umbrella wins this street."
}

test "another umbrella can take a street over the limit, and then it can't be shared" {
  tab = open_street(10, "3_100.200_440.90_440.480_600.80_920.200")
  tab.set_frame_rate(5)
  tab.click("Copy to the workshop")
  open_and_wait(tab)
  add_piece(tab, "Umbrella")
  expect status(tab)
    .starts_with("It won't open. That would make 2,592 segments, and the limit is 1,500.")
  expect share(tab) == "Win your street first."
  tab.click("Undo")
  expect segment_count(tab) == "1,296 of 1,500 segments" and share(tab) == "Win your street first."
  open_and_wait(tab)
  expect share(tab) == "The link is copied."
}

test "a friend plays from the starting frame, with the maker's as the hint" {
  tab = open_street(2, "3_500.300")
  tab.visit(dog_and_duck_link)
  expect heading(tab) == ["A friend's street", dog_and_duck] and tab.address() == "/"
  expect corners(tab) == starting_corners and tab.count(css(".grip, .piece-tools, input")) == 0
  open_and_wait(tab)
  expect status(tab).contains("The rain got to the duchess and the postman.")
  tab.click("Hint")
  expect tab.is_visible("The maker's sketch has 2 corners, and unfolds 4 times.")
  expect hint_corners(tab) == winning_corners

  widen(tab, 2)
  drawn = corners(tab)
  tab.reload()
  expect heading(tab)[1] == dog_and_duck and corners(tab) == drawn
  open_and_wait(tab)
  tab.click(each("On to the next street", "Previous street", "Next street"))
  expect heading(tab)[0] == "Street 2" and tab.is_visible("0 solved")
  expect read_saved(tab).drafts.is_empty()
}

test "the link button passes a friend's street on, with a linked frame" {
  tab = open_tab(dog_and_duck_link)
  tab.click("Add corner")
  tab.click("Copy a link to this umbrella")
  friend = open_tab(dog_and_duck_link, browser: "friend")
  friend.press_in("Corner 1", "up")
  own = corners(friend)
  friend.visit(copied_link(tab))
  expect heading(friend)[1] == dog_and_duck and corners(friend) == corners(tab)
  if each(true, false) {
    friend.reload()
    expect corners(friend) == own
  } else {
    friend.click("Unfold 3 times")
    expect notices(friend) == [draft_notice]
  }
}

test "the same wind and pieces open as they were left, with their first name and hint" {
  tab = open_tab(dog_and_duck_link)
  tab.click("Add corner")
  tab.visit(
    dog_and_duck_link
      .replace("RG9nICYgRHVjayA8Yj4gY2Fmw6k_", "SGk")
      .replace(winning_frame, "3_130.380_870.380")
      .replace("_duchess.7300.0_child.14300.0", "_child.14300.0_duchess.7300.0")
  )
  tab.click("Hint")
  expect notices(tab) == [] and heading(tab)[1] == dog_and_duck and corners(tab).size == 3
  expect hint_corners(tab) == winning_corners
}

test "a friend's street can be copied to the workshop, and isn't changed by what's done there" {
  tab = open_tab(dog_and_duck_link)
  tab.click("Copy to the workshop")
  remove_piece(tab, "Child")
  tab.click("Add corner")
  expect heading(tab) == ["Workshop", dog_and_duck] and tab.count(css(".person")) == 3
  tab.visit(dog_and_duck_link)
  expect tab.count(css(".person")) == 4 and corners(tab) == starting_corners
}

test "a link that's cut short, or that the workshop couldn't have shared, changes nothing" {
  tab = open_tab("/")
  tab.click("Next street")
  saved = tab.stored_keys(:local).map(key => tab.stored(:local, key))
  dogs = [9, 10, 11, 12, 13].map(x => "_dog.{x}000.0").join("")
  whole = dog_and_duck_link
  for link in [1, 2, 10, whole.size - 3].map(cut => whole[..whole.size - cut].text()) + [
    whole.replace("b=0_", "b=3_"),
    whole.replace("_b.1800", "{dogs}_b.1800"),
    whole.replace("16750", "9223372036854775807"),
  ] {
    tab.visit(link)
    expect notices(tab) == ["That link doesn't hold a street that can be played."]
    expect heading(tab)[0] == "Street 2" and tab.address() == "/"
    expect tab.stored_keys(:local).map(key => tab.stored(:local, key)) == saved
  }
}

test "the fullest street can be shared, and its hint wins it for a friend" {
  set_time_limit(120s)
  umbrellas = "_u.3500.6000.10500.6000_u.14700.4300.18300.4300_u.21100.2800.22900.2800"
  people = "_postman.11300.0" + "_dog.6400.0".repeat(7)
  fixtures = "_b.12450.13350.0".repeat(5) + "_l.13000.14000.-2000".repeat(4)
  frame = "4_90.360_710.400"
  tab = open_tab("/?b=0{umbrellas}{people}{fixtures}~eA~{frame}~{frame}~end")
  tab.set_frame_rate(5)
  tab.click("Copy to the workshop")
  rename(tab, "🌂".repeat(30))
  open_and_wait(tab)
  expect share(tab) == "The link is copied." and copied_link(tab).size < 600

  friend = open_tab(with_linked_frame(copied_link(tab), frame), browser: "friend")
  friend.set_frame_rate(5)
  open_and_wait(friend)
  expect heading(friend)[1] == "🌂".repeat(30) and goals(friend) == ["8 of 8", "5 of 5", "4 of 4"]
}
