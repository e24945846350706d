import test_tabs { BrowserTab, css, open_tab, role, wait }
import ./page_helpers { corners, heading, link_a, link_b, open_and_wait, points_of, widen }
import ./rules/helpers { at }

with test_tabs

const name = "Dog & Duck <b> café?"
const starting_corners = [at(10_160, 6640), at(13_840, 6640)]

fn card(position: Int) -> Text { css(".friends:nth-child({position}) .street") }

// What the map calls each friend's street.
fn listed(tab: BrowserTab) -> List<Text> {
  tab.click("All streets")
  labels = List.filled_by(tab.count(css(".friends")), i => tab.name_of(card(i + 1)))
  tab.click("Close")
  labels
}

fn press_forget(tab: BrowserTab, position: Int, answer: Str) {
  tab.click("All streets")
  tab.click(css(".friends:nth-child({position}) .ghost"))
  expect tab.is_visible("Forget “{name}”?")
  tab.click(role(:button, answer))
  tab.click("Close")
}

test "friends' streets are listed newest first, each with its own draft and win, until forgotten" {
  tab = open_tab("/")
  expect listed(tab) == []
  tab.visit(link_a)
  widen(tab, 2)
  drawn = corners(tab)
  open_and_wait(tab)
  expect listed(tab) == ["{name}, won"] and tab.is_visible("0 solved")

  tab.visit(link_b)
  expect listed(tab) == [name, "{name}, won"] and corners(tab) == starting_corners
  tab.visit(link_a)
  expect listed(tab) == [name, "{name}, won"] and corners(tab) == drawn

  press_forget(tab, 2, "Cancel")
  expect listed(tab).size == 2 and corners(tab) == drawn
  press_forget(tab, 2, "Forget it")
  expect listed(tab) == [name] and heading(tab)[0] == "Street 1"
  tab.visit(link_a)
  expect listed(tab) == [name, name] and corners(tab) == starting_corners
}

test "a card leads to its street, and shows the player's own winning umbrella" {
  tab = open_tab(link_a)
  widen(tab, 2)
  open_and_wait(tab)
  tab.visit(link_a.replace("~~", "~4_160.340_820.360~"))
  open_and_wait(tab)
  tab.visit(link_b)
  tab.click("All streets")
  expect [1, 2].map(it => tab.attribute(card(it), "aria-current") == "true") == [true, false]
  expect points_of(tab, ".street .cloth.depth-0")[1] == at(9360, 7440)
  tab.click(card(2))
  expect corners(tab)[0] == at(9360, 7440) and tab.count(role(:dialog)) == 0
}

test "a tab leaves a street that another forgets, and its shower doesn't bring the street back" {
  playing = open_tab(link_a)
  tidying = open_tab("/?street=3&frame=3_500.300")
  widen(playing, 2)
  playing.click("Open the umbrella")
  press_forget(tidying, 1, "Forget it")
  wait(5s)
  expect heading(playing)[0] == "Street 3" and listed(playing) == []
  expect playing.is_visible("0 solved") and playing.is_disabled("Undo")
}

test "a friend's street that's damaged in storage is left out, and its link mends it" {
  tab = open_tab(link_a)
  stored = tab.stored(:local, "umbrellas-friends") else panic("nothing was saved")
  tab.store(:local, "umbrellas-friends", stored.replace("4_160.340_820.360", "3_500.300"))
  tab.reload()
  expect heading(tab)[0] == "Street 1" and listed(tab) == []
  tab.visit(link_a)
  expect heading(tab)[1] == name and listed(tab) == [name]
}
