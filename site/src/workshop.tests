import test_tabs { BrowserTab, css, open_tab, role, wait }
import ./page_helpers {
  corners, goals, heading, notices, open_and_wait, open_street, open_workshop, read_saved, rename,
  segment_count, set_wind,
}
import ./samples { dog_and_duck, starting_corners, winning_corners, winning_frame }

with test_tabs

fn counts(tab: BrowserTab) -> List<Int> {
  [".person", ".bed", ".lamp", ".shaft"].map(it => tab.count(css(it)))
}

test "the workshop starts as street 1 with the starting frame, and keeps its own draft" {
  tab = open_tab("/")
  tab.click("Add corner")
  tab.click("Build a street")
  expect heading(tab) == ["Workshop", "First Drops"] and counts(tab) == [4, 2, 0, 1]
  expect corners(tab) == starting_corners and tab.is_disabled("Undo")
  tab.click("Unfold 3 times")
  tab.reload()
  expect heading(tab)[0] == "Workshop" and segment_count(tab) == "81 of 1,500 segments"
  tab.click("Next street")
  expect heading(tab)[0] == "Street 1" and segment_count(tab) == "1,024 of 1,500 segments"
}

test "a street is copied with the frame that's shown, and a win there solves nothing" {
  tab = open_street(1, winning_frame)
  expect tab.is_visible("Hint")
  tab.click("Copy to the workshop")
  expect heading(tab)[0] == "Workshop" and corners(tab) == winning_corners
  expect not tab.is_visible("Hint")
  open_and_wait(tab)
  expect goals(tab) == ["4 of 4", "2 of 2"] and tab.is_visible("0 solved")
  expect read_saved(tab).drafts.is_empty() and read_saved(tab).wins.is_empty()
}

test "the arrows and the next street lead back to the street that was last visited" {
  tab = open_street(1, winning_frame)
  tab.click("Copy to the workshop")
  for _ in 0..3 { tab.click("Next street") }
  open_tab("/").click("Next street")
  tab.click("Build a street")
  tab.reload()
  open_and_wait(tab)
  tab.click(each("Previous street", "Next street", "On to the next street"))
  expect heading(tab)[0] == "Street 3"
}

test "a copy asks first, but only if it would replace the maker's own work" {
  tab = open_street(5, "3_500.300")
  tab.click("Copy to the workshop")
  for button in ["Next street", "Next street", "Copy to the workshop"] { tab.click(button) }
  expect heading(tab) == ["Workshop", "Lamplighter's Row"] and counts(tab) == [4, 2, 2, 1]

  for button in ["Add corner", "Next street", "Next street"] { tab.click(button) }
  tab.reload()
  tab.click("Copy to the workshop")
  expect tab.is_visible("Replace the street in your workshop?")
  tab.click(role(:button, "Cancel"))
  expect heading(tab)[0] == "Street 7"
  tab.click("Build a street")
  expect heading(tab)[1] == "Lamplighter's Row" and corners(tab).size == 3

  for button in ["Next street", "Copy to the workshop", "Replace"] { tab.click(button) }
  expect heading(tab) == ["Workshop", "Window Box Walk"] and corners(tab).size == 2
}

test "tabs share the workshop, and Undo takes back what another copied in" {
  first = open_tab("/")
  first.click("Build a street")
  second = open_tab("/")
  first.click("Add corner")
  expect heading(second)[0] == "Workshop" and corners(second).size == 3
  for button in ["Next street", "Next street", "Copy to the workshop", "Replace"] {
    second.click(button)
  }

  expect heading(first) == ["Workshop", "Dog Leg Lane"] and corners(first).size == 2
  first.click("Undo")
  expect heading(second) == ["Workshop", "First Drops"] and corners(second).size == 3
}

test "a reload stays put, wherever another tab has gone" {
  (maker, player) = (open_tab("/"), open_tab("/"))
  maker.click("Build a street")
  player.reload()
  expect heading(player)[0] == "Street 1"
  player.click("Next street")
  maker.reload()
  expect heading(maker)[0] == "Workshop"
}

test "a saved workshop that makes no sense gives a fresh one" {
  tab = open_tab("/")
  tab.click("Build a street")
  tab.store(:local, "umbrellas-workshop", each("nonsense", `{"draft":"0_dog.5.5~eA~3_500.300"}`))
  tab.reload()
  expect heading(tab) == ["Workshop", "First Drops"] and counts(tab) == [4, 2, 0, 1]
}

test "a new name is a step for Undo, and leaves a shower and its verdict alone" {
  tab = open_workshop()
  other = open_tab("/")
  tab.click("Open the umbrella")
  wait(each(500ms, 5s))
  rename(tab, dog_and_duck)
  wait(5s)
  expect heading(tab)[1] == dog_and_duck and goals(tab) == ["4 of 4", "2 of 2"]
  tab.click("Undo")
  expect tab.value("Name") == "First Drops" and tab.is_disabled("Undo")
  rename(other, "Elsewhere")
  expect heading(tab)[1] == "Elsewhere" and goals(tab) == ["4 of 4", "2 of 2"]
}

test "a name that's blank or too long is refused" {
  tab = open_workshop()
  rename(tab, "🌂".repeat(30))
  rename(tab, each("", " ", "x".repeat(31)))
  expect notices(tab) == ["A name needs 1 to 30 characters."]
  expect heading(tab)[1] == "🌂".repeat(30) and tab.value("Name") == "🌂".repeat(30)
}

test "a new wind is a step for Undo, and calls off the shower and its verdict" {
  tab = open_workshop()
  tab.click("Open the umbrella")
  wait(each(500ms, 5s))
  set_wind(tab, "-5, left")
  wait(5s)
  expect goals(tab) == ["? of 4", "? of 2"]
  expect tab.attribute(css(".vane"), "aria-label") == "Wind 5, blowing to the left"
  tab.click("Undo")
  expect tab.value("Wind") == "0" and tab.count(css(".vane")) == 0 and tab.is_disabled("Undo")
}

test "nothing breaks when someone presses things at random in the workshop" {
  set_time_limit(120s)
  tab = open_workshop()
  tab.set_frame_rate(5)
  for _ in 0..6 {
    tab.run_random_steps(15)
    tab.visit("/")
    if tab.is_visible("Build a street") { tab.click("Build a street") }
    expect heading(tab)[0] == "Workshop"
  }
}
