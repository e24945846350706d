// What a press takes hold of, where corners and pluses are close together.
import test_tabs { BrowserTab, css, open_tab }
import ./page_helpers {
  are_near, corners, drag, linked_frame, marked, middles, open_phone, open_street, point_to,
  points_of,
}
import ./rules/geometry { Segment }
import ./rules/helpers { at }
import ./samples { numbered_link }

with test_tabs

// At this size a pixel is 36 mm, so a plus's rim is under 6 px from its middle.
fn open_crowded() -> BrowserTab {
  tab = open_tab("/")
  tab.resize(1024, 768)
  for _ in 0..2 { tab.click("Add corner") }
  expect corners(tab).map(it => it.x) == [9080, 10_160, 12_000, 13_840]
  tab
}

const sixty_pixels = at(0, 2182)

test "a plus that's near a corner is pulled out into a new one, from its middle or its rim" {
  set_time_limit(120s)
  tab = open_crowded()
  before = corners(tab)
  pluses = middles(tab, ".plus .disc")
  expect pluses.size == 5
  for i, plus in pluses {
    for offset in [at(0, 0), at(130, 110), at(-130, -110)] {
      drag(tab, plus.plus(offset), plus.plus(offset).plus(sixty_pixels))
      after = corners(tab)
      expect after.size == 5 and after[..i] + after[i + 1..] == before
      expect are_near([after[i]], [plus.plus(sixty_pixels)])
      tab.press("ctrl+z")
      expect corners(tab) == before
    }
  }
}

test "a knob that's between two pluses moves its corner, and adds none" {
  tab = open_crowded()
  var expected = corners(tab)
  drag(tab, expected[1], expected[1].plus(sixty_pixels))
  expected[1] = expected[1].plus(sixty_pixels)
  expect are_near(corners(tab), expected) and marked(tab) == [1]
}

// Presses a point of the street, and returns the new number of corners and which one is held. The
// press is then called off.
fn press(tab: BrowserTab, spot: Point, is_finger: Bool) -> (Int, List<Int>) {
  if is_finger {
    tab.finger_down(css("#stage"), F64(spot.x), F64(-spot.y))
  } else {
    point_to(tab, spot)
    tab.pointer_down()
  }

  found = (tab.count(css(".corner")), marked(tab))
  expect tab.count(css("#stage.dragging .selected:focus")) == 1
  tab.press("escape")
  if is_finger { tab.finger_up() } else { tab.pointer_up() }
  found
}

// A circle's middle, and four spots that are just inside its rim.
fn spots_on(middle: Point, radius: Int) -> List<Point> {
  near = radius * 85 / 100
  [at(0, 0), at(near, 0), at(0, near), at(-near, 0), at(0, -near)].map(it => middle.plus(it))
}

const crowded_frames: List<Text> = [
  "3_300.300_420.300_570.300_750.300",  // Each segment is a little longer than the one before.
  "3_500.300_575.300_500.375",  // The knobs nearly touch.
  "3_200.200_700.230_300.270",  // It folds back, so that two pluses would be on top of each other.
  "3_200.300_800.300_500.320",  // A corner lies on the middle of another segment.
]

test "a press on any plus that shows adds a corner there, and one on a knob takes that corner" {
  set_time_limit(120s)
  (width, height, is_finger) = each((1024, 768, false), (1920, 1080, false), (667, 375, true))
  address = numbered_link(1, crowded_frames[each(0..crowded_frames.size)])
  tab = if is_finger { open_phone(address, width, height) } else { open_tab(address) }
  tab.resize(width, height)
  tab.set_frame_rate(2)
  rib = points_of(tab, ".rib")
  knobs = corners(tab)
  for i in 0..rib.size - 1 {
    if not tab.is_visible(css("#plus-{i}")) { continue }
    for spot in spots_on(Segment { from: rib[i], to: rib[i + 1] }.middle(), 190) {
      expect press(tab, spot, is_finger) == (knobs.size + 1, [i])
    }
  }

  for i, knob in knobs {
    for spot in spots_on(knob, 260) { expect press(tab, spot, is_finger) == (knobs.size, [i]) }
  }
}

test "away from any plus, a corner is picked up from up to 20 px off, or 28 px by a finger" {
  (width, height) = each((390, 844), (844, 390), (1024, 768), (1920, 1080))
  is_finger = each(false, true)
  tab = open_phone("/", width, height)
  pixel = 24_000.0 / tab.bounding_box(css("#stage")).width
  for distance in [8.0, 14.0, 20.0] + (if is_finger { [23.0, 28.0] } else { [] }) {
    above = at(0, (distance * pixel).to_int_clamped())
    expect press(tab, corners(tab)[1].plus(above), is_finger) == (2, [1])
  }
}

fn shown_pluses(tab: BrowserTab) -> List<Bool> {
  [0, 1, 2].map(i => tab.is_visible(css("#plus-{i}")))
}

// The middle segments are 1120 mm and 1200 mm long.
test "a plus needs 570 mm of room and a window over 640 px wide, and Add corner needs neither" {
  tab = open_street(1, "3_500.300_640.300")
  tab.resize(1280, 800)
  expect shown_pluses(tab) == [true, false, true]
  tab.visit(numbered_link(1, "3_500.300_650.300"))
  expect shown_pluses(tab) == [true, true, true]
  tab.resize(640, 800)
  expect shown_pluses(tab) == [false, false, false]
  tab.click("Add corner")
  expect linked_frame(tab) == "3_250.150_500.300_650.300"
}
