import test_tabs { BrowserTab, css, open_tab, role, wait }
import ./page_helpers { corners, heading, open_and_wait, open_street, points_of, widen }
import ./rules/helpers { at }
import ./samples {
  dog_and_duck, dog_and_duck_link, moved_postman_link, starting_corners, winning_frame,
  with_linked_frame,
}

with test_tabs

fn card(position: Int) -> Text { css(".friends:nth-child({position}) .street") }

// What the map calls each friend's street.
fn listed(tab: BrowserTab) -> List<Text> {
  tab.click("All streets")
  labels = List.filled_by(tab.count(css(".friends")), i => tab.name_of(card(i + 1)))
  tab.click("Close")
  labels
}

fn press_forget(tab: BrowserTab, position: Int, answer: Str) {
  tab.click("All streets")
  tab.click(css(".friends:nth-child({position}) .ghost"))
  expect tab.is_visible("Forget “{dog_and_duck}”?")
  tab.click(role(:button, answer))
  tab.click("Close")
}

test "friends' streets are listed newest first, each with its own draft and win, until forgotten" {
  tab = open_tab("/")
  expect listed(tab) == []
  tab.visit(dog_and_duck_link)
  widen(tab, 2)
  drawn = corners(tab)
  open_and_wait(tab)
  expect listed(tab) == ["{dog_and_duck}, won"] and tab.is_visible("0 solved")

  tab.visit(moved_postman_link)
  expect listed(tab) == [dog_and_duck, "{dog_and_duck}, won"] and corners(tab) == starting_corners
  tab.visit(dog_and_duck_link)
  expect listed(tab) == [dog_and_duck, "{dog_and_duck}, won"] and corners(tab) == drawn

  press_forget(tab, 2, "Cancel")
  expect listed(tab).size == 2 and corners(tab) == drawn
  press_forget(tab, 2, "Forget it")
  expect listed(tab) == [dog_and_duck] and heading(tab)[0] == "Street 1"
  tab.visit(dog_and_duck_link)
  expect listed(tab) == [dog_and_duck, dog_and_duck] and corners(tab) == starting_corners
}

test "a card leads to its street, and shows the player's own winning umbrella" {
  tab = open_tab(dog_and_duck_link)
  widen(tab, 2)
  open_and_wait(tab)
  tab.visit(with_linked_frame(dog_and_duck_link, winning_frame))
  open_and_wait(tab)
  tab.visit(moved_postman_link)
  tab.click("All streets")
  expect [1, 2].map(it => tab.attribute(card(it), "aria-current") == "true") == [true, false]
  expect points_of(tab, ".street .cloth.depth-0")[1] == at(9360, 7440)
  tab.click(card(2))
  expect corners(tab)[0] == at(9360, 7440) and tab.count(role(:dialog)) == 0
}

test "a tab leaves a street that another forgets, and its shower doesn't bring the street back" {
  playing = open_tab(dog_and_duck_link)
  tidying = open_street(3, "3_500.300")
  widen(playing, 2)
  playing.click("Open the umbrella")
  press_forget(tidying, 1, "Forget it")
  wait(5s)
  expect heading(playing)[0] == "Street 3" and listed(playing) == []
  expect playing.is_visible("0 solved") and playing.is_disabled("Undo")
}

test "a friend's street that's damaged in storage is left out, and its link mends it" {
  tab = open_tab(dog_and_duck_link)
  stored = tab.stored(:local, "umbrellas-friends") else panic("nothing was saved")
  tab.store(:local, "umbrellas-friends", stored.replace(winning_frame, "3_500.300"))
  tab.reload()
  expect heading(tab)[0] == "Street 1" and listed(tab) == []
  tab.visit(dog_and_duck_link)
  expect heading(tab)[1] == dog_and_duck and listed(tab) == [dog_and_duck]
}
