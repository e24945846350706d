import test_tabs { BrowserTab, css, open_tab, role }
import ../page_helpers {
  corners, drag, linked_frame, marked, open_and_wait, open_street, postman, whereabouts,
}
import ../rules/geometry { Point }
import ../rules/helpers { at }

with test_tabs

type Pick = Int where 0 <= it < 6

type Step =
  | choose(Pick)
  | choose_piece
  | tab_key
  | add_by_key
  | add_by_button
  | remove_by_key
  | remove_by_button
  | even_up
  | undo
  | redo
  | start_over

type Steps = List<Step> where it.size <= 6

fn take_step(tab: BrowserTab, step: Step) {
  match step {
    :choose(pick) => tab.focus("Corner {pick % corners(tab).size + 1}")
    :choose_piece => tab.focus("Umbrella")
    :tab_key => tab.press("tab")
    :add_by_key => tab.press("a")
    :add_by_button => if tab.is_enabled("Add corner") { tab.click("Add corner") }
    :remove_by_key => tab.press("delete")
    :remove_by_button => if tab.is_enabled("Remove corner") { tab.click("Remove corner") }
    :even_up => tab.press("e")
    :undo => tab.press("ctrl+z")
    :redo => tab.press("ctrl+shift+z")
    :start_over => tab.click(role(:button, "Start over"))
  }
}

fn without(points: [Point], index: Int) -> List<Point> { points[..index] + points[index + 1..] }

test "whatever the player does, one corner at most is marked, and the keys change only that one" (
  steps: Steps,
) {
  set_time_limit(120s)
  tab = open_street(1, "3_450.350_650.350_850.250")
  tab.set_frame_rate(4)
  tab.click("Copy to the workshop")
  for step in steps {
    (before, was_marked) = (corners(tab), marked(tab))
    take_step(tab, step)
    (after, now_marked) = (corners(tab), marked(tab))

    // A handle that has the focus is drawn as chosen too, and is what a screen reader names.
    expect now_marked.size <= 1 and tab.count(css(".corner:focus:not(.selected)")) == 0
    if now_marked != [] { expect tab.count(css(".grip:focus, .grip.chosen")) == 0 }
    if step is :choose(pick) { expect now_marked == [pick % after.size] }
    if step is :remove_by_key | :remove_by_button and after != before {
      expect was_marked.map(i => without(before, i)) == [after]
    }

    for i in 0..after.size {
      if step != :start_over and without(after, i) == before { expect now_marked == [i] }
    }
  }

  // A chosen piece moves instead, and a menu or a field keeps its own keys.
  if tab.count(css(".grip.chosen")) > 0 { return }
  var expected = corners(tab)
  if tab.count(css(":is(.menus, .settings) :focus")) == 0 {
    for i in marked(tab) { expected[i].y += 80 }
  }

  tab.press("up")
  expect corners(tab) == expected
}

test "a corner that Undo or Redo brings back is the chosen one" {
  tab = open_tab("/")
  for key in each(["a", "delete", "ctrl+z"], ["a", "ctrl+z", "ctrl+shift+z"]) { tab.press(key) }
  tab.press("up")
  expect marked(tab) == [1] and linked_frame(tab) == "4_270.230_500.240_730.230"
}

test "the chosen corner keeps its ring through a shower, since the keys still change it" {
  tab = open_tab("/")
  tab.click("Corner 2")
  open_and_wait(tab)
  expect [0, 1].map(i => tab.is_visible(css("#corner-{i} .halo"))) == [false, true]
}

fn click_the_sky(tab: BrowserTab) { drag(tab, at(3000, 10_000), at(3000, 10_000)) }

test "a corner or a piece is chosen, never both, and a click on the sky puts down only a piece" {
  tab = open_tab("/")
  tab.click("Build a street")
  tab.click("Postman")
  for key in ["a", "up"] { tab.press(key) }
  expect whereabouts(tab) == "12.00 m along and 6.72 m up"
  expect postman(tab) == "translate(16750 0) scale(10)"
  click_the_sky(tab)
  expect marked(tab) == [1]
  tab.click("Postman")
  expect marked(tab) == [] and tab.count(css(".grip.chosen")) == 1
  click_the_sky(tab)
  expect marked(tab) == [] and tab.count(css(".grip.chosen")) == 0
}
