import json
import test_tabs { BrowserTab, css, open_blank_tab, open_tab, wait }
import ./page_helpers {
  Saved, corners, draft_notice, drag, goals, heading, is_won, linked_frame, notices, open_and_wait,
  open_street, points_of, read_saved, rename, segment_count, widen,
}
import ./rules/frame { place }
import ./rules/helpers { at }
import ./rules/puzzle { solves }
import ./rules/spelling { design_from }
import ./rules/town { town }
import ./samples { numbered_link, raised_umbrella_link, starting_corners, winning_frame }

with test_tabs

test "each street keeps its own draft, through a reload too" {
  tab = open_tab("/")
  tab.click("Add corner")
  tab.click("Next street")
  expect segment_count(tab) == "243 of 1,500 segments"
  tab.click("Unfold 3 times")
  tab.reload()
  expect tab.texts(css("h2")) == ["Dog Leg Lane"] and segment_count(tab) == "81 of 1,500 segments"
  tab.click("Previous street")
  expect segment_count(tab) == "1,024 of 1,500 segments"
}

test "a drag is saved when it ends, and so is undoing it" {
  tab = open_tab("/")
  before = corners(tab)
  drag(tab, before[0], at(9000, 8000))
  dragged = corners(tab)
  is_undone = each(false, true)
  if is_undone { tab.click("Undo") }
  tab.reload()
  expect dragged != before and corners(tab) == (if is_undone { before } else { dragged })
}

test "only a win counts, it counts once, and it stays when the frame changes" {
  tab = open_tab("/")
  tab.set_frame_rate(10)
  open_and_wait(tab)
  expect tab.is_visible("0 solved")
  widen(tab, 2)
  open_and_wait(tab)
  tab.press("o")
  wait(5s)
  tab.click("Start over")
  tab.reload()
  expect tab.is_visible("1 solved")

  tab.click("All streets")
  expect tab.count(css(".street")) == 13 and tab.count(css(".street .miniature")) == 1
  expect tab.attribute("1. First Drops, solved", "aria-current") == "true"
  expect points_of(tab, ".street .cloth.depth-0")[1] == at(9360, 7440)
  tab.click("7. Window Box Walk")
  expect tab.texts(css("h2")) == ["Window Box Walk"]
}

test "work goes on, with a warning, when it can't be saved" {
  tab = open_tab("/")
  tab.set_storage_full(true)
  for button in ["Add corner", "Next street", "Previous street"] { tab.click(button) }
  expect corners(tab).size == 3 and tab.has_text(css("body"), "couldn't be saved")
}

test "saved text that makes no sense gives a fresh start" {
  tab = open_tab("/")
  tab.store(
    :local,
    "umbrellas",
    each(
      "nonsense",
      `{"street":0,"drafts":{"1":"9_1.1"},"wins":{"-4":""}}`,
      `{"street":0,"drafts":[[1,"9_1.1"]],"wins":[[-4,""],[1000,"3_500.300"]]}`,
    ),
  )
  tab.reload()
  expect tab.is_visible("0 solved") and tab.texts(css("h2")) == ["First Drops"]
  expect segment_count(tab) == "243 of 1,500 segments"
}

test "a saved draft that's out of reach is passed over, as it arrives and at a reload" {
  tab = open_tab("/")
  tab.store(:local, "umbrellas", `{"street":1,"drafts":[[1,"3_500.-600"]]}`)
  expect corners(tab) == starting_corners
  tab.reload()
  expect corners(tab) == starting_corners
}

// This runs the page's own JavaScript, which has to make up the same street as the rules' tests do.
test "a win that the first release saved still wins on its made-up street" {
  tab = open_tab("/")
  tab.set_frame_rate(10)
  spelled = "3_148.368_548.94_720.307"
  stored = `{"street":13,"drafts":[[13,"FRAME"]],"wins":[[13,"FRAME"]]}`
  tab.store(:local, "umbrellas", stored.replace("FRAME", spelled))
  tab.reload()
  expect tab.is_visible("1 solved") and points_of(tab, ".rib")[0] == at(6532, 5482)
  open_and_wait(tab)
  expect goals(tab) == ["4 of 4", "3 of 3", "1 of 1"]
}

// What the page had stored after the steps in the next test, before its saved types were renamed.
// If either test fails, players' progress no longer opens. Don't copy in the new values.
const released_storage: List<(Text, Text)> = [
  (
    "umbrellas",
    `{"street":2,"drafts":[[2,"4_270.230_500.230_730.230"]],"wins":[[1,"4_160.340_820.360"]]}`,
  ),
  ("umbrellas-bookmark", `"numbered"`),
  (
    "umbrellas-friends",
    `{"gifts":{"0_u.8000.10970.16000.10970_b.1800.4400.0_b.19600.22200.0_child.14300.0`
      + `_duchess.7300.0_inventor.11400.0_postman.17350.0":{"challenge":`
      + `"0_u.8000.10970.16000.10970_inventor.11400.0_duchess.7300.0_child.14300.0_postman.17350.0`
      + `_b.1800.4400.0_b.19600.22200.0~Rmlyc3QgRHJvcHM~4_160.340_820.360",`
      + `"draft":"3_270.230_730.230"}}}`,
  ),
  (
    "umbrellas-workshop",
    `{"draft":"0_u.8000.4800.16000.4800_inventor.11400.0_duchess.7300.0_child.14300.0`
      + `_postman.16750.0_b.1800.4400.0_b.19600.22200.0~TWluZQ~4_270.230_500.230_730.230",`
      + `"copied":""}`,
  ),
]

test "progress is stored letter for letter as it was released" {
  tab = open_tab("/")
  tab.click("Build a street")
  rename(tab, "Mine")
  tab.click("Add corner")
  tab.visit(raised_umbrella_link)
  tab.click("Unfold 3 times")
  tab.visit(numbered_link(1, winning_frame))
  tab.set_frame_rate(5)
  open_and_wait(tab)
  for button in ["Next street", "Add corner"] { tab.click(button) }
  expect tab.stored_keys(:local).sorted() == released_storage.map(it => it.0)
  for (key, text) in released_storage { expect tab.stored(:local, key) == text }
  expect tab.stored(:tab, "umbrellas-tab") == `"numbered"`
}

test "progress that an earlier release stored still opens" {
  tab = open_blank_tab()
  for (key, text) in released_storage { tab.store(:local, key, text) }
  tab.visit("/")
  expect heading(tab)[0] == "Street 2" and tab.is_visible("1 solved")
  expect linked_frame(tab) == "4_270.230_500.230_730.230"
  tab.click("Build a street")
  expect heading(tab) == ["Workshop", "Mine"] and corners(tab).size == 3
  tab.click("All streets")
  expect tab.count(css(".friends")) == 1
  tab.click(css(".friends .street"))
  expect heading(tab)[0] == "A friend's street" and segment_count(tab) == "81 of 1,500 segments"
}

test "a linked frame's win doesn't replace one that this tab hasn't heard of yet" {
  tab = open_street(1, winning_frame, frame_rate: 5)
  wins: Map<Int, Text> = Map.of([1], n => (n, own_frame))
  tab.store(
    :local,
    "umbrellas",
    json.encode(Saved { street: 1, drafts: Map(), wins }),
    is_heard: false,
  )
  open_and_wait(tab)
  expect is_won(tab) and read_saved(tab).wins == wins
}

type Step = follow_link | nudge | press_corner | undo | redo | reload | open_and_finish | switch_tab
type Steps = List<Step> where it.size <= 12

// Both win. A nudge moves the first corner, so it never turns one of them into the other.
const own_frame = "3_130.380_870.380"
const friends_frame = "3_130.380_870.390"

expect [own_frame, friends_frame].all(it => solves(design_of(it), town[0].street))

fn design_of(spelled: Str) -> Design {
  design_from(spelled, town[0].street) else panic("that's no design")
}

fn take_step(tab: BrowserTab, step: Step) {
  tab.set_frame_rate(2)
  match step {
    :follow_link => tab.visit(numbered_link(1, friends_frame))
    :nudge => tab.press_in("Corner 1", "up")
    :press_corner => tab.click("Corner 1")
    :undo => tab.press("ctrl+z")
    :redo => tab.press("ctrl+shift+z")
    :reload => tab.reload()
    :switch_tab => {}
    :open_and_finish => {
      tab.press("o")
      wait(5s)
    }
  }
}

fn shows(tab: BrowserTab, spelled: Str) -> Bool {
  corners(tab)
    == design_of(spelled).frame.corners().map(corner => place(corner, town[0].street.spans[0]))
}

fn saved_draft(tab: BrowserTab) -> Text {
  read_saved(tab).drafts.get(1) else panic("the draft has gone")
}

test "whatever the player does in two tabs, their own work is kept" (steps: Steps) {
  set_time_limit(120s)
  first = open_blank_tab()
  drafts: Map<Int, Text> = Map.of([1], n => (n, own_frame))
  first.store(:local, "umbrellas", json.encode(Saved { street: 1, drafts }))
  take_step(first, :follow_link)
  tabs = [first, open_tab("/")]

  // For each tab, this is the draft that its link last hid.
  var behind_link: List<Text> = [own_frame, own_frame]
  var active = 0, win: Text? = none
  for step in steps {
    if step == :switch_tab { active = 1 - active }
    (tab, other) = (tabs[active], tabs[1 - active])
    before = saved_draft(tab)
    (had_link, other_had_link) = (shows(tab, friends_frame), shows(other, friends_frame))
    take_step(tab, step)

    draft = saved_draft(tab)
    if step is not :nudge | :undo | :redo or (step == :undo and had_link) { expect draft == before }
    if step == :follow_link { behind_link[active] = before }
    if other_had_link { behind_link[1 - active] = draft }

    // What's shown is what's saved, apart from a friend's frame, which only hides the draft.
    expect if shows(tab, friends_frame) { draft == behind_link[active] } else { shows(tab, draft) }
    expect if other_had_link { shows(other, friends_frame) } else { shows(other, draft) }

    // The player is told exactly when a change to a friend's frame takes their draft's place.
    is_replaced = step == :nudge and had_link and draft != before
    expect notices(tab) == (if is_replaced { [draft_notice] } else { [] }) and notices(other) == []
    if is_replaced { wait(6s) }

    // The win that's kept is the player's latest, and a friend's only until there's one.
    if step == :open_and_finish and tab.is_visible("On to the next street") {
      win = if shows(tab, draft) { draft } else { win else friends_frame }
    }

    expect read_saved(tab).wins.get(1) == win
  }
}
