// Corners near the picture's edge, where a maker's hint may have them.
import test_tabs { open_tab }
import ./page_helpers {
  corners, drag, goals, hint_corners, is_won, linked_frame, open_and_wait, open_street, press_times,
}
import ./rules/helpers { at }
import ./samples { raised_umbrella_link, with_linked_frame }

with test_tabs

test "a friend can drag a corner to a hint's circle at the top of the picture, and win" {
  tab = open_tab(raised_umbrella_link)
  tab.click("Hint")
  circles = hint_corners(tab)
  expect circles == [at(9280, 13_690), at(14_560, 13_850)]
  for i, to in [circles[0], at(14_560, 14_600)] { drag(tab, corners(tab)[i], to) }

  expect corners(tab) == circles
  tab.set_frame_rate(5)
  open_and_wait(tab)
  expect is_won(tab) and goals(tab) == ["4 of 4", "2 of 2"]
}

test "the up arrow takes a corner to that circle too, and no farther" {
  tab = open_tab(with_linked_frame(raised_umbrella_link, "4_160.340_820.330"))
  for height in [13_690, 13_770, 13_850] {
    tab.press_in("Corner 2", "up")
    expect corners(tab)[1] == at(14_560, height)
  }

  tab.set_frame_rate(5)
  open_and_wait(tab)
  expect is_won(tab) and goals(tab) == ["4 of 4", "2 of 2"]
  tab.press_in("Corner 2", "up")
  expect corners(tab)[1] == at(14_560, 13_850)
  tab.press("left")
  expect corners(tab)[1] == at(14_480, 13_850)
}

test "the down arrow takes a corner to 150 mm above the pavement, and a reload leaves it there" {
  tab = open_street(1, "3_500.-560")
  tab.focus("Corner 1")
  press_times(tab, "down", 2)
  expect corners(tab) == [at(12_000, 160)] and linked_frame(tab) == "3_500.-580"
  for key in ["down", "down", "shift+down"] {
    tab.press(key)
    expect corners(tab) == [at(12_000, 152)]
  }

  tab.reload()
  expect corners(tab) == [at(12_000, 152)]
}
