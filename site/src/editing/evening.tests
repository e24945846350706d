// Even up, by its button and by its key.
import test_tabs { BrowserTab, css, open_tab, role, wait }
import ../page_helpers {
  copied_link, corners, draft_notice, goals, heading, hint_corners, is_won, linked_frame, notices,
  open_and_wait, open_street, point_to, points_of, pull, read_saved, segment_count, status,
}
import ../rules/atlas { puzzle_at }
import ../rules/helpers { at, zigzag }
import ../rules/spelling { design_from }
import ../samples { numbered_link, starting_frame, with_linked_frame }

with test_tabs

const lopsided = "4_160.340_730.230"
const even = "4_160.340_840.340"

test "evening up takes the verdict away, and the even frame is saved" {
  tab = open_street(1, lopsided, frame_rate: 5)
  open_and_wait(tab)
  expect status(tab).contains("The rain got to the postman.")
  tab.click("Even up")
  expect goals(tab) == ["? of 4", "? of 2"] and linked_frame(tab) == even
  open_and_wait(tab)
  expect is_won(tab) and goals(tab) == ["4 of 4", "2 of 2"]
  tab.reload()
  expect linked_frame(tab) == even
}

test "a second press leaves the verdict standing, and one Undo brings the frame back" {
  before = "3_100.200_440.90_440.480_650.200_800.150"
  after = "3_100.200_440.90_500.480_560.90_900.200"
  tab = open_street(10, before, frame_rate: 5)
  open_and_wait(tab)
  expect status(tab).contains("The rain got to the baker.")
  tab.press("e")
  expect linked_frame(tab) == after and segment_count(tab) == "1,296 of 1,500 segments"
  open_and_wait(tab)
  expect is_won(tab)
  tab.press("e")
  expect is_won(tab)
  tab.click("Undo")
  expect linked_frame(tab) == before
  tab.click("Redo")
  expect linked_frame(tab) == after
}

test "evening up can spoil a frame that won, and the map keeps the one that did" {
  tab = open_street(6, "3_320.80_370.460_760.320", frame_rate: 5)
  winning = corners(tab)
  open_and_wait(tab)
  expect is_won(tab)
  tab.click("Even up")
  expect linked_frame(tab) == "3_320.80_500.460_680.80" and goals(tab)[2] == "1 of 2"
  open_and_wait(tab)
  expect status(tab)
    .contains("The rain got to the baker and the dog. The umbrella is caught on 1 lamppost.")
  tab.click("All streets")
  expect points_of(tab, ".street .cloth.depth-0")[1..4] == winning
}

test "a frame that's already even isn't changed, so a linked one stays linked" {
  tab = open_tab("/")
  tab.click("Even up")
  expect tab.is_disabled("Undo") and notices(tab) == []
  tab.visit(numbered_link(1, even))
  tab.click("Even up")
  expect linked_frame(tab) == even
  tab.reload()
  expect linked_frame(tab) == starting_frame
}

test "evening up calls off a shower that's under way, unless the frame is already even" {
  frame = each(lopsided, even)
  tab = open_street(1, frame, frame_rate: 5)
  tab.press("o")
  wait(each(500ms, 2500ms))
  tab.press("e")
  wait(5s)
  expect goals(tab)[0] == (if frame == even { "4 of 4" } else { "? of 4" })
}

test "a lone corner slides onto the mirror, and a crossed frame stays crossed" {
  (before, after) = each(("3_350.400", "3_500.400"), ("4_600.300_300.200", "4_600.300_400.300"))
  tab = open_street(1, before, frame_rate: 5)
  tab.click("Even up")
  expect linked_frame(tab) == after
}

test "the mirror leans with a tilted umbrella" {
  tab = open_street(9, lopsided, frame_rate: 5)
  tab.click("Even up")
  expect linked_frame(tab) == even
  for i, place in ["7.91 m along and 7.96 m up", "14.71 m along and 10.34 m up"] {
    expect tab.attribute("Corner {i + 1}", "aria-description") == "{place}. The arrow keys move it."
  }
}

const no_frame = "Evening up would make a segment in the middle too long, or too short."
const out_of_reach = "Evening up would put a corner at the picture's edge, or past it."

test "a frame that can't be evened up says why, and keeps its verdict and the draft behind it" {
  (street, frame, excuse) = each(
    (1, "4_90.300_730.230", no_frame),
    (1, "4_480.300_730.230", no_frame),
    (9, "4_160.750_600.200", out_of_reach),
  )
  tab = open_street(street, frame, frame_rate: 5)
  open_and_wait(tab)
  verdict = status(tab)
  tab.click("Even up")
  expect notices(tab) == [excuse] and status(tab) == verdict and linked_frame(tab) == frame
  tab.reload()
  expect linked_frame(tab) == starting_frame
}

test "evening up a linked frame says when it takes the draft, and Undo gives that back" {
  tab = open_tab("/")
  tab.click("Unfold 3 times")
  tab.visit(numbered_link(1, lopsided))
  other = open_tab("/")
  tab.click("Even up")
  expect notices(tab) == [draft_notice] and linked_frame(other) == even
  tab.click("Undo")
  expect linked_frame(tab) == lopsided and read_saved(tab).drafts.get(1) == "3_270.230_730.230"
}

type Laid = Int where 1 <= it <= 12
type CornerCount = Int where 1 <= it <= 6
type Slip = Int where -200 <= it <= 200

fn spelled(corners: [(Int, Int)]) -> Text { "3_{corners.map(((x, y)) => "{x}.{y}").join("_")}" }

test "any frame is evened up or refused, and one Undo takes back any number of presses" (
  street: Laid,
  count: CornerCount,
  slips: [(Slip, Slip); 6],
) {
  set_time_limit(120s)
  corners = List.filled_by(count, i => {
    start = zigzag(count + 1).corners()[i]
    (start.x + slips[i].0, start.y + slips[i].1)
  })

  // This is the rule in the link's own numbers.
  half = corners[..count / 2]
  middle = corners[count / 2..count - count / 2].map(((_, y)) => (500, y))
  mirrored = spelled(half + middle + half.reversed().map(((x, y)) => (1000 - x, y)))

  (before, setting) = (spelled(corners), puzzle_at(street).street)
  if design_from(before, setting) is none { return }
  is_refused = design_from(mirrored, setting) is none
  after = if is_refused { before } else { mirrored }

  tab = open_street(street, before, frame_rate: 5)
  tab.press("e")
  expect notices(tab).is_empty() != is_refused and linked_frame(tab) == after
  tab.press("e")
  expect linked_frame(tab) == after
  if after != before { tab.click("Undo") }
  expect linked_frame(tab) == before
}

test "the key ends a drag, and one Undo brings back the frame as it was dragged" {
  tab = open_tab("/")
  before = corners(tab)
  pull(tab, before[0], at(9000, 8000))
  dragged = corners(tab)
  tab.press("e")
  point_to(tab, at(11_000, 9000))
  tab.pointer_up()
  expect corners(tab) == [dragged[0], at(24_000 - dragged[0].x, dragged[0].y)]
  tab.click("Undo")
  expect dragged != before and corners(tab) == dragged
  tab.click("Undo")
  expect corners(tab) == before
}

// Where each piece is, and each of its ends.
fn pieces(tab: BrowserTab) -> List<Text?> {
  List.filled_by(tab.count(css(".grip[id]")), i => {
    tab.attribute(css(":nth-child({i + 1} of .grip[id])"), "aria-description")
  })
}

test "in the workshop it leaves the pieces alone, and on a friend's street the hint" {
  tab = open_street(1, lopsided, frame_rate: 5)
  tab.click("Copy to the workshop")
  (frame_before, pieces_before) = (corners(tab), pieces(tab))
  tab.type("Name", "Evergre")
  for key in ["e", "n"] { tab.press(key) }
  expect tab.value("Name") == "Evergreen" and corners(tab) == frame_before
  tab.click("Even up")
  expect pieces_before.size == 13 and pieces(tab) == pieces_before
  open_and_wait(tab)
  expect is_won(tab)
  tab.click("Share this street")
  link = copied_link(tab)
  expect link.ends_with("~{even}~~end")

  tab.visit(link)
  expect heading(tab) == ["A friend's street", "Evergreen"]
  tab.press_in("Corner 1", "up")
  tab.press("e")
  tab.click(role(:button, "Copy a link to this umbrella"))
  expect copied_link(tab) == with_linked_frame(link, "4_270.240_730.240")
  tab.click("Hint")
  expect hint_corners(tab) == [at(9280, 7520), at(14_720, 7520)]
}

test "the three tools share a row, uncut, on a phone, a tablet and a laptop" {
  tab = open_tab("/")
  for (width, height) in [(320, 640), (360, 700), (820, 1100), (1366, 660)] {
    tab.resize(width, height)
    row = tab.bounding_box("Add corner").y
    expect not tab.overflows_horizontally(css(".tools"))
    for tool in ["Add corner", "Remove corner", "Even up"] {
      expect tab.bounding_box(tool).y == row and not tab.overflows_horizontally(tool)
    }
  }
}
