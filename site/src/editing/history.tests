// What Undo brings back, and when a linked frame takes the place of the player's draft.
import test_tabs { BrowserTab, open_tab, role, wait }
import ../page_helpers {
  corners, draft_notice, drag, notices, open_street, point_to, pull, read_saved, segment_count,
}
import ../rules/helpers { at }
import ../samples { numbered_link, starting_frame }

with test_tabs

test "looking at a link doesn't lose one's own draft" {
  tab = open_tab("/")
  tab.click("Add corner")
  tab.visit(numbered_link(1, "3_500.300"))
  expect corners(tab).size == 1
  if each(true, false) { tab.click("Undo") } else { tab.reload() }
  expect corners(tab).size == 3
}

test "Undo and Redo don't put a linked frame in place of one's own draft" {
  tab = open_tab("/")
  tab.click("Add corner")
  tab.visit(numbered_link(1, "3_500.300"))
  for key in each(["ctrl+z", "ctrl+shift+z"], ["a", "ctrl+z"]) { tab.press(key) }
  expect corners(tab).size == 1
  tab.reload()
  expect corners(tab).size == 3
}

test "dragging a linked frame makes it the draft, until that's undone" {
  tab = open_tab("/")
  tab.click("Add corner")
  tab.visit(numbered_link(1, "3_500.300"))
  drag(tab, corners(tab)[0], at(11_000, 8000))
  is_undone = each(false, true)
  if is_undone { tab.click("Undo") }
  tab.reload()
  expect corners(tab).size == (if is_undone { 3 } else { 1 })
}

test "the first change to a linked frame says so, if it replaces a draft of one's own" {
  tab = open_tab("/")
  has_draft = each(true, false)
  if has_draft { tab.press_in("Corner 1", "up") }
  tab.visit(numbered_link(1, "3_160.340_820.360"))
  expect notices(tab) == []
  tab.press_in("Corner 1", "up")
  expect notices(tab) == (if has_draft { [draft_notice] } else { [] })
  wait(6s)
  tab.press_in("Corner 1", "up")
  expect notices(tab) == []
}

table Change {
  nudge
  drag
  pull_plus
  add_corner
  remove_corner
  refold
  start_over
}

fn make(tab: BrowserTab, change: Change) {
  match change {
    :nudge => tab.press_in("Corner 1", "up")
    :drag | :pull_plus => {
      pull(tab, if change == :drag { at(10_400, 7200) } else { at(12_000, 7200) }, at(11_000, 8000))
      expect notices(tab) == []
      tab.pointer_up()
    }
    :add_corner => tab.click("Add corner")
    :remove_corner => tab.press_in("Corner 1", "delete")
    :refold => tab.click("Unfold 4 times")
    :start_over => tab.click(role(:button, "Start over"))
  }
}

// The linked frame's corners are at 10,400 and 13,600, and are 7200 up.
fn follow_link_over(draft: Str) -> BrowserTab {
  tab = open_tab("/")
  tab.store(:local, "umbrellas", `{"street":1,"drafts":[[1,"DRAFT"]]}`.replace("DRAFT", draft))
  tab.visit(numbered_link(1, "3_300.300_700.300"))
  tab
}

test "every kind of change says when it takes the draft, and Undo and Redo say nothing" {
  set_time_limit(120s)
  change = Change.all[each(0..Change.all.size)]
  tab = follow_link_over("3_500.300")
  make(tab, change)
  expect notices(tab) == [draft_notice]
  wait(6s)
  for button in ["Undo", "Redo", "Undo"] { tab.click(button) }
  expect notices(tab) == [] and read_saved(tab).drafts.get(1) == "3_500.300"

  // The draft is the player's own again, so it can be taken again.
  make(tab, change)
  expect notices(tab) == [draft_notice]
}

test "no change says so if the draft was the starting frame, or was the linked one" {
  set_time_limit(120s)
  tab = follow_link_over(each(starting_frame, "3_300.300_700.300"))
  make(tab, Change.all[each(0..Change.all.size)])
  expect notices(tab) == [] and tab.is_enabled("Undo")
}

test "a change that turns a linked frame into one's own draft says nothing" {
  tab = follow_link_over("4_300.300_700.300")
  make(tab, :refold)
  expect notices(tab) == [] and segment_count(tab) == "243 of 1,500 segments"
}

test "a drag that Escape or Undo cancels says nothing, and leaves the draft" {
  tab = follow_link_over("3_500.300")
  pull(tab, each(at(10_400, 7200), at(12_000, 7200)), at(11_000, 8000))
  tab.press(each("escape", "ctrl+z"))
  tab.pointer_up()
  expect notices(tab) == [] and read_saved(tab).drafts.get(1) == "3_500.300"
}

test "leaving the street cancels a drag, says nothing, and leaves both streets' drafts" {
  tab = follow_link_over("3_500.300")
  pull(tab, each(at(10_400, 7200), at(12_000, 7200)), at(11_000, 8000))
  tab.press_in("Next street", "enter")
  point_to(tab, at(9000, 9000))
  tab.pointer_up()
  expect tab.is_visible("Street 2") and corners(tab) == [at(8160, 6640), at(11_840, 6640)]
  expect notices(tab) == [] and read_saved(tab).drafts.values() == ["3_500.300"]
}

test "a key that ends a drag and keeps it says so once" {
  tab = follow_link_over("3_500.300")
  pull(tab, at(10_400, 7200), at(11_000, 8000))
  tab.press(each("a", "o", "ctrl+shift+z"))
  tab.pointer_up()
  expect notices(tab) == [draft_notice]
}

test "a link to one's own draft leaves nothing to undo" {
  expect open_street(1, starting_frame).is_disabled("Undo")
}
