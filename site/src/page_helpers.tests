// Steps and questions that the page's tests share.
import json { Json }
import test_tabs { BoundingBox, BrowserTab, css, open_blank_tab, open_tab, role, wait }
import ./rules/geometry { Point, street_height, street_width }
import ./samples { numbered_link, winning_frame }

// The points of a path that's made of straight lines.
pub fn points_of(tab: BrowserTab, selector: Str) -> List<Point> {
  path = tab.attribute(css(selector), "d") else panic("{selector} isn't a path")
  path.replace("M", "L").split('L').list().filter_map(pair => {
    (x, y) = pair.cut(' ')
    Point { x: try x.to_int(), y: try (try y).to_int() }
  })
}

pub fn segment_count(tab: BrowserTab) -> Text { tab.texts(css(".segment-count")).join("|") }

// Where the frame's corners are in the street, without its tips.
pub fn corners(tab: BrowserTab) -> List<Point> {
  points_of(tab, ".rib")[1..=tab.count(css(".corner"))].list()
}

// Where the hint's corners are in the street, while it's shown.
pub fn hint_corners(tab: BrowserTab) -> List<Point> {
  points = points_of(tab, ".sketch path")
  points[1..points.size - 1].list()
}

// Where the postman is drawn, as an SVG transform.
pub fn postman(tab: BrowserTab) -> Text? { tab.attribute(css(".postman"), "transform") }

// The index of each corner that's marked as chosen.
pub fn marked(tab: BrowserTab) -> List<Int> {
  List
    .filled_by(tab.count(css(".corner")), i => i)
    .filter(i => tab.count(css("#corner-{i}.selected")) == 1)
}

// Where each match's middle is in the street.
pub fn middles(tab: BrowserTab, selector: Str) -> List<Point> {
  picture = tab.bounding_box(css("#stage"))
  scale = F64(street_width) / picture.width
  tab.bounding_boxes(css(selector)).map(box => {
    Point {
      x: ((box.x + box.width / 2.0 - picture.x) * scale).to_int_clamped(),
      y: street_height - ((box.y + box.height / 2.0 - picture.y) * scale).to_int_clamped(),
    }
  })
}

// In the picture's viewBox, y points down.
pub fn point_to(tab: BrowserTab, point: Point) {
  tab.point_at(css("#stage"), F64(point.x), F64(-point.y))
}

// Presses at one point and moves to another, without letting go.
pub fn pull(tab: BrowserTab, from: Point, to: Point) {
  point_to(tab, from)
  tab.pointer_down()
  point_to(tab, to)
}

pub fn drag(tab: BrowserTab, from: Point, to: Point) {
  pull(tab, from, to)
  tab.pointer_up()
}

// Follows a link to a numbered street. At a lower frame rate, a shower is quicker to test.
pub fn open_street(number: Int, frame: Str, frame_rate: Int? = none) -> BrowserTab {
  tab = open_tab(numbered_link(number, frame))
  if frame_rate is some(rate) { tab.set_frame_rate(rate) }
  tab
}

pub fn open_phone(address: Str, width: Int, height: Int) -> BrowserTab {
  tab = open_blank_tab()
  tab.add_touch_screen()
  tab.resize(width, height)
  tab.visit(address)
  tab
}

// Whether all of a box is in a window of this size.
pub fn is_in_window(box: BoundingBox, width: Int, height: Int) -> Bool {
  0.0 <= box.x <= F64(width) - box.width and 0.0 <= box.y <= F64(height) - box.height
}

// Whether these are the same points, to within a pixel or two.
pub fn are_near(found: [Point], expected: [Point]) -> Bool {
  found.size == expected.size and every i, point in found {
    (point.x - expected[i].x).abs() <= 50 and (point.y - expected[i].y).abs() <= 50
  }
}

pub fn status(tab: BrowserTab) -> Text { tab.texts(css(".report p")).join("|") }

pub fn is_won(tab: BrowserTab) -> Bool { status(tab).starts_with("Not a drop out of place!") }

pub const draft_notice = "This is now your draft for this street. Undo takes you back to your own."

// What each toast says, without its button.
pub fn notices(tab: BrowserTab) -> List<Text> {
  tab.texts(css(".toast")).map(it => it.replace(" ×", ""))
}

pub fn goals(tab: BrowserTab) -> List<Text> { tab.texts(css(".goals strong")) }

pub fn open_and_wait(tab: BrowserTab) {
  tab.click("Open the umbrella")
  wait(5s)
}

// Pulls both of the first design's corners up and out, by 400 mm a step. Two steps solve street 1.
pub fn widen(tab: BrowserTab, steps: Int) {
  for _ in 0..steps {
    for key in ["shift+up", "shift+left"] { tab.press_in("Corner 1", key) }
    for key in ["shift+up", "shift+right"] { tab.press_in("Corner 2", key) }
  }
}

pub fn heading(tab: BrowserTab) -> List<Text> { tab.texts(css("hgroup :is(.eyebrow, h2)")) }

// Copies street 1 to the workshop, with a frame that wins it.
pub fn open_workshop() -> BrowserTab {
  tab = open_street(1, winning_frame)
  tab.click("Copy to the workshop")
  tab
}

pub fn rename(tab: BrowserTab, name: Str) {
  tab.type("Name", name)
  tab.press("enter")
}

pub fn set_wind(tab: BrowserTab, label: Str) { tab.type("Wind", label) }

pub fn whereabouts(tab: BrowserTab) -> Text { tab.texts(css(".whereabouts")).join("|") }

pub fn press_times(tab: BrowserTab, key: Str, times: Int) {
  for _ in 0..times { tab.press(key) }
}

pub fn add_piece(tab: BrowserTab, noun: Str) {
  tab.click("Add a piece")
  tab.click(role(:menuitem, noun))
}

pub fn remove_piece(tab: BrowserTab, name: Str) {
  tab.focus(role(:button, name))
  tab.click("Remove piece")
}

// The link that was last copied, without its origin.
pub fn copied_link(tab: BrowserTab) -> Text {
  "/?{tab.copied()?.cut('?').1 else panic("no link was copied")}"
}

// The frame on a numbered street, as the link button spells it.
pub fn linked_frame(tab: BrowserTab) -> Text {
  tab.click(role(:button, "Copy a link to this umbrella"))
  copied_link(tab).cut_text("frame=").1 else panic("that link has no frame")
}

pub data Saved { street: Int, drafts: Map<Int, Text>, wins: Map<Int, Text> = Map() }
pub Saved is Json

pub fn read_saved(tab: BrowserTab) -> Saved {
  json.try_decode<Saved>(tab.stored(:local, "umbrellas") else "") else panic("it can't be read")
}
