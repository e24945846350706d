// No claim says what a view draws, so these read the page back and set it beside the proved rules.
import json
import test_tabs { BrowserTab, css, open_tab, role, wait }
import ./page_helpers { Saved, goals, open_street, points_of, read_saved }
import ./picture/paths { outline, polyline }
import ./rules/atlas { puzzle_at }
import ./rules/canopy { Design, Unfoldings, unfold }
import ./rules/frame { Frame }
import ./rules/geometry { Area, Point, street_height }
import ./rules/puzzle { solves }
import ./rules/rain { Shower, first_line, last_line, point_on }
import ./rules/spelling { design_from, spell }
import ./rules/verdict { Verdict }

with test_tabs

// For each match, in the page's order, whether it has this class.
fn flags(tab: BrowserTab, kind: Str, class: Str, count: Int) -> List<Bool> {
  List.filled_by(count, i => tab.count(css(":nth-child({i + 1} of {kind}).{class}")) == 1)
}

// Whether there's a badge that points at this place, with a tick or with a cross.
fn has_mark(tab: BrowserTab, x: Int, y: Int, is_good: Bool) -> Bool {
  kind = if is_good { ".good" } else { ":not(.good)" }
  tab.count(css(".mark{kind}[transform='translate({x} {y + 480})']")) == 1
}

fn tallies(found: Verdict) -> List<Text> {
  [found.is_dry, found.is_watered, found.is_clear]
    .filter(all => not all.is_empty())
    .map(all => "{all.count(it => it)} of {all.size}")
}

// A model of the rule. A line has reached someone if it's been in their box before it stops. It can
// only get in by the top or a side, so it's enough to try those, in sixtieths of a millimeter.
fn has_reached(area: Area, line: Int, shower: Shower) -> Bool {
  (wind, stop) = (shower.wind, shower.stop(line))
  var heights: List<Int> = [60 * area.top]
  if wind != 0 {
    heights += [area.left, area.right].map(x => 600 * (20 * line - x) / wind)
  }

  heights.any(y => {
    (stop == 0 or y > 60 * stop)
      and 60 * area.bottom <= y <= 60 * area.top
      and 600 * area.left <= 600 * 20 * line - wind * y <= 600 * area.right
  })
}

// The path of each line that reaches someone, from the sky to where it stops or passes their feet.
fn leak_onto(area: Area, shower: Shower) -> Text {
  var path = ""
  for line in first_line..=last_line {
    if not has_reached(area, line, shower) { continue }
    heights = [street_height, max(shower.stop(line), area.bottom)]
    path.add(polyline(heights.map(y => point_on(line, y, shower.wind))))
  }

  path
}

type Sampled = Int where 1 <= it <= 20
type Slip = Int where -120 <= it <= 120

// These are slips in tracing the hint, so that some designs win and the rest lose in many ways.
test "the page shows what the rules find, for any design" (
  street_number: Sampled,
  slips: [(Slip, Slip); 3],
  unfoldings: Unfoldings,
) {
  set_time_limit(120s)
  given = puzzle_at(street_number)
  traced = given.hint.frame.corners()
  corners = List.filled_by(traced.size, i => {
    Point { x: traced[i].x + slips[i % 3].0, y: traced[i].y + slips[i % 3].1 }
  })

  tried = Design { frame: Frame.through(corners) else return, unfoldings }
  tab = open_street(street_number, spell(tried))
  tab.set_frame_rate(4)
  tab.press("o")
  wait(5s)

  found = verdict.forecast(tried, given.street) else {
    expect tab.attribute(css(".outline"), "d")
      == outline(unfold(given.street.spans, tried.frame.points))
    expect tab.is_disabled("Open the umbrella") and tab.count(css(".rain")) == 0
    return
  }

  expect tab.attribute(css(".outline"), "d")
    == outline(canopy.open(tried, given.street.spans).segments)
  ends = List.filled_by(last_line - first_line + 1, i => {
    point_on(first_line + i, found.shower.stop(first_line + i), given.street.wind)
  })

  expect points_of(tab, ".shelter").filter(it => it.y > 0) == ends.filter(it => it.y > 0)
  expect points_of(tab, ".drops.sheet-2").chunks(2).list().all(drop => ends.has(drop[1]))

  expect flags(tab, ".person", "dry", found.is_dry.size) == found.is_dry
  expect flags(tab, ".bed", "blooming", found.is_watered.size) == found.is_watered
  expect flags(tab, ".lamp", "struck", found.is_clear.size) == found.is_clear.map(it => not it)
  for i, person in given.street.people {
    area = person.area
    expect has_mark(tab, (area.left + area.right) / 2, area.top, found.is_dry[i])
  }

  leaks = given.street.people.map(it => leak_onto(it.area, found.shower))
  expect leaks.map(it => it.is_empty()) == found.is_dry
  drawn = List.filled_by(tab.count(css(".leak")), i => {
    tab.attribute(css(":nth-child({i + 1} of .leak)"), "d") else panic("a leak isn't a path")
  })

  expect drawn == leaks.filter(it => not it.is_empty())

  for i, lamp in given.street.lamps {
    lantern = lamp.parts[2]
    expect has_mark(tab, (lantern.left + lantern.right) / 2, lantern.top, false)
      != found.is_clear[i]
  }

  expect goals(tab) == tallies(found)
  expect tab.is_visible(if found.is_won() { "1 solved" } else { "0 solved" })
}

type Step =
  | open
  | open_and_finish
  | pause
  | nudge
  | add_corner
  | even_up
  | refold
  | undo
  | redo
  | start_over
  | hint
  | change_street
  | reload

type Steps = List<Step> where it.size <= 12

// The street that the player is in, and the draft that's saved for it.
fn saved_attempt(tab: BrowserTab) -> (Int, Text) {
  stored = read_saved(tab)
  (stored.street, stored.drafts.get(stored.street) else panic("the draft has gone"))
}

fn take_step(tab: BrowserTab, step: Step) {
  match step {
    :open | :open_and_finish => tab.press("o")
    :pause => wait(2s)
    :nudge => tab.press_in("Corner 2", "shift+down")
    :add_corner => tab.press("a")
    :even_up => tab.press("e")
    :refold => tab.click(css(`.segmented [aria-pressed="false"]`))
    :undo => tab.press("ctrl+z")
    :redo => tab.press("ctrl+shift+z")
    :start_over => tab.click(role(:button, "Start over"))
    :hint => tab.press("h")
    :change_street =>
      tab.click(if tab.is_visible("Street 1") { "Next street" } else { "Previous street" })
    :reload => tab.reload()
  }

  if step == :open_and_finish { wait(5s) }
}

// Both streets begin with a draft that wins, so there's usually a win to give to the wrong one.
test "whatever the player does, a verdict or a win is for what was opened, and Hint works" (
  steps: Steps,
) {
  set_time_limit(120s)
  tab = open_tab("/")
  drafts = Map.of([1, 2], n => (n, spell(puzzle_at(n).hint)))
  tab.store(:local, "umbrellas", json.encode(Saved { street: 1, drafts }))
  tab.reload()
  tab.set_frame_rate(4)

  var under_test: (Int, Text)? = none, wins = Map<Int, Text>(), was_judged = false
  for step in steps {
    take_step(tab, step)
    (at, spelled) = saved_attempt(tab)
    setting = puzzle_at(at).street
    tried = design_from(spelled, setting) else panic("the draft can't be read back")
    expect tab.attribute(css(".rib"), "d") == outline(unfold(setting.spans, tried.frame.points))

    found = verdict.forecast(tried, setting)
    if step is :open | :open_and_finish and found is not none { under_test = (at, spelled) }
    if under_test != (at, spelled) { under_test = none }

    is_judged = not goals(tab)[0].starts_with("?")
    if step == :open_and_finish { expect is_judged == (found is not none) }
    if is_judged {
      expect under_test is not none and goals(tab) == found.map(tallies)
      if solves(tried, setting) { wins[at] = spelled }
    }

    expect read_saved(tab).wins == wins

    // Only the opening and the rain hide the hint, and Hint never takes a verdict away.
    is_hinting = tab.attribute("Hint", "aria-pressed") == "true"
    expect tab.is_visible(css(".sketch")) == (is_hinting and not tab.is_visible("Here it comes…"))
    if step == :hint { expect is_judged == was_judged }
    was_judged = is_judged
  }
}
