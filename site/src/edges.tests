// Corners near the picture's edge, where a maker's hint may have them.
import test_tabs { BrowserTab, css, open_tab }
import ./page_helpers {
  copied_link, corners, goals, linked_frame, open_and_wait, points_of, press_times, pull, status,
}
import ./rules/helpers { at }

with test_tabs

// The hint's second corner is 150 mm from the top, and the postman is only just under its canopy.
const raised = "/?b=0_u.8000.10970.16000.10970_inventor.11400.0_duchess.7300.0_child.14300.0"
  + "_postman.17350.0_b.1800.4400.0_b.19600.22200.0~Rmlyc3QgRHJvcHM~4_160.340_820.360~~end"

fn expect_a_win(tab: BrowserTab) {
  tab.set_frame_rate(5)
  open_and_wait(tab)
  expect status(tab).starts_with("Not a drop out of place!") and goals(tab) == ["4 of 4", "2 of 2"]
}

test "a friend can drag a corner to a hint's circle at the top of the picture, and win" {
  tab = open_tab(raised)
  tab.click("Hint")
  circles = points_of(tab, ".sketch path")[1..3].list()
  expect circles == [at(9280, 13_690), at(14_560, 13_850)]
  for i, to in [circles[0], at(14_560, 14_600)] {
    pull(tab, corners(tab)[i], to)
    tab.pointer_up()
  }

  expect corners(tab) == circles
  expect_a_win(tab)
}

test "the up arrow takes a corner to that circle too, and no farther" {
  tab = open_tab(raised.replace("~~end", "~4_160.340_820.330~end"))
  for height in [13_690, 13_770, 13_850] {
    tab.press_in("Corner 2", "up")
    expect corners(tab)[1] == at(14_560, height)
  }

  expect_a_win(tab)
  tab.press_in("Corner 2", "up")
  expect corners(tab)[1] == at(14_560, 13_850)
  tab.press("left")
  expect corners(tab)[1] == at(14_480, 13_850)
}

test "the down arrow takes a corner to 150 mm above the pavement, and a reload leaves it there" {
  tab = open_tab("/?street=1&frame=3_500.-560")
  tab.focus("Corner 1")
  press_times(tab, "down", 2)
  expect corners(tab) == [at(12_000, 160)] and linked_frame(tab) == "3_500.-580"
  for key in ["down", "down", "shift+down"] {
    tab.press(key)
    expect corners(tab) == [at(12_000, 152)]
  }

  tab.reload()
  expect corners(tab) == [at(12_000, 152)]
}
