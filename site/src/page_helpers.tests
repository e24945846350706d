// Steps and questions that the page's tests share.
import json { Json }
import test_tabs { BoundingBox, BrowserTab, css, open_blank_tab, open_tab, role, wait }
import ./rules/geometry { Point, street_height, street_width }

// The points of a path that's made of straight lines.
pub fn points_of(tab: BrowserTab, selector: Str) -> List<Point> {
  path = tab.attribute(css(selector), "d") else panic("{selector} isn't a path")
  path.replace("M", "L").split('L').list().filter_map(pair => {
    (x, y) = pair.cut(' ')
    Point { x: try x.to_int(), y: try (try y).to_int() }
  })
}

pub fn segment_count(tab: BrowserTab) -> Text { tab.texts(css(".segment-count")).join("|") }

// Where the frame's corners are in the street, without its tips.
pub fn corners(tab: BrowserTab) -> List<Point> {
  points_of(tab, ".rib")[1..=tab.count(css(".corner"))].list()
}

// The index of each corner that's marked as chosen.
pub fn marked(tab: BrowserTab) -> List<Int> {
  List
    .filled_by(tab.count(css(".corner")), i => i)
    .filter(i => tab.count(css("#corner-{i}.selected")) == 1)
}

// Where each match's middle is in the street.
pub fn middles(tab: BrowserTab, selector: Str) -> List<Point> {
  picture = tab.bounding_box(css("#stage"))
  scale = F64(street_width) / picture.width
  tab.bounding_boxes(css(selector)).map(box => {
    Point {
      x: ((box.x + box.width / 2.0 - picture.x) * scale).to_int_clamped(),
      y: street_height - ((box.y + box.height / 2.0 - picture.y) * scale).to_int_clamped(),
    }
  })
}

// In the picture's viewBox, y points down.
pub fn point_to(tab: BrowserTab, point: Point) {
  tab.point_at(css("#stage"), F64(point.x), F64(-point.y))
}

// Presses at one point and moves to another, without letting go.
pub fn pull(tab: BrowserTab, from: Point, to: Point) {
  point_to(tab, from)
  tab.pointer_down()
  point_to(tab, to)
}

pub fn open_phone(address: Str, width: Int, height: Int) -> BrowserTab {
  tab = open_blank_tab()
  tab.add_touch_screen()
  tab.resize(width, height)
  tab.visit(address)
  tab
}

// Whether all of a box is in a window of this size.
pub fn is_in_window(box: BoundingBox, width: Int, height: Int) -> Bool {
  0.0 <= box.x <= F64(width) - box.width and 0.0 <= box.y <= F64(height) - box.height
}

// Whether these are the same points, to within a pixel or two.
pub fn are_near(found: [Point], expected: [Point]) -> Bool {
  found.size == expected.size and every i, point in found {
    (point.x - expected[i].x).abs() <= 50 and (point.y - expected[i].y).abs() <= 50
  }
}

pub fn status(tab: BrowserTab) -> Text { tab.texts(css(".report p")).join("|") }

pub const draft_notice = "This is now your draft for this street. Undo takes you back to your own."

// What each toast says, without its button.
pub fn notices(tab: BrowserTab) -> List<Text> {
  tab.texts(css(".toast")).map(it => it.replace(" ×", ""))
}

pub fn goals(tab: BrowserTab) -> List<Text> { tab.texts(css(".goals strong")) }

pub fn open_and_wait(tab: BrowserTab) {
  tab.click("Open the umbrella")
  wait(5s)
}

// Pulls both of the first design's corners up and out, by 400 mm a step. Two steps solve street 1.
pub fn widen(tab: BrowserTab, steps: Int) {
  for _ in 0..steps {
    for key in ["shift+up", "shift+left"] { tab.press_in("Corner 1", key) }
    for key in ["shift+up", "shift+right"] { tab.press_in("Corner 2", key) }
  }
}

pub fn heading(tab: BrowserTab) -> List<Text> { tab.texts(css("hgroup :is(.eyebrow, h2)")) }

// Copies street 1 to the workshop, with a frame that wins it.
pub fn open_workshop() -> BrowserTab {
  tab = open_tab("/?street=1&frame=4_160.340_820.360")
  tab.click("Copy to the workshop")
  tab
}

pub fn rename(tab: BrowserTab, name: Str) {
  tab.type("Name", name)
  tab.press("enter")
}

pub fn set_wind(tab: BrowserTab, label: Str) { tab.type("Wind", label) }

pub fn whereabouts(tab: BrowserTab) -> Text { tab.texts(css(".whereabouts")).join("|") }

pub fn press_times(tab: BrowserTab, key: Str, times: Int) {
  for _ in 0..times { tab.press(key) }
}

pub fn add_piece(tab: BrowserTab, noun: Str) {
  tab.click("Add a piece")
  tab.click(role(:menuitem, noun))
}

pub fn remove_piece(tab: BrowserTab, name: Str) {
  tab.focus(role(:button, name))
  tab.click("Remove piece")
}

// The link that was last copied, without its origin.
pub fn copied_link(tab: BrowserTab) -> Text {
  "/?{tab.copied()?.cut('?').1 else panic("no link was copied")}"
}

// The frame on a numbered street, as the link button spells it.
pub fn linked_frame(tab: BrowserTab) -> Text {
  tab.click(role(:button, "Copy a link to this umbrella"))
  copied_link(tab).cut_text("frame=").1 else panic("that link has no frame")
}

// Street 1, by the name of "Dog & Duck <b> café?".
pub const link_a = "/?b=0_u.8000.4800.16000.4800_inventor.11400.0_duchess.7300.0_child.14300.0"
  + "_postman.16750.0_b.1800.4400.0_b.19600.22200.0~RG9nICYgRHVjayA8Yj4gY2Fmw6k_~4_160.340_820.360~~end"

// The same, with the postman 600 mm to the right.
pub const link_b = link_a.replace("16750", "17350")

pub data Saved { street: Int, drafts: Map<Int, Text>, wins: Map<Int, Text> = Map() }
pub Saved is Json

pub fn read_saved(tab: BrowserTab) -> Saved {
  json.try_decode<Saved>(tab.stored(:local, "umbrellas") else "") else panic("it can't be read")
}
