// What the page shows when the browser won't copy a link.
import codec
import test_tabs { BrowserTab, css, open_tab, role, wait }
import ./page_helpers { heading, is_in_window, notices, open_and_wait, open_phone }
import ./samples { numbered_link, winning_frame }
import ./sharing { Copier }

// It refuses so many times, and then copies.
type DeniedCopier { refusals: Int = 99 }

DeniedCopier is Copier {
  fn write(edit self, _link: Str) -> Copier.write {
    @refusals -= 1
    if @refusals >= 0 { :refused } else { :copied }
  }
}

with test_tabs, Copier = DeniedCopier {}

// The link that the message ends with, without its origin.
fn shown_link(tab: BrowserTab) -> Text {
  "/?{tab.texts(css(".toast span"))[0].cut('?').1 else panic("it holds no link")}"
}

test "a link that wasn't copied is shown once, fits a phone, and can be closed" {
  (width, height) = each((390, 844), (844, 390))
  tab = open_phone(numbered_link(1, winning_frame), width, height)
  tab.set_frame_rate(5)
  tab.tap("Copy to the workshop")
  open_and_wait(tab)
  for _ in 0..3 { tab.tap("Share this street") }
  wait(1m)
  expect tab.bounding_boxes(css(".toast *")).all(it => is_in_window(it, width, height))
  expect tab.count(css(".toast")) == 1 and not tab.overflows_horizontally(css(".toast"))
  expect heading(open_tab(shown_link(tab), browser: "friend"))
    == ["A friend's street", "First Drops"]
  tab.tap("Dismiss")
  wait(1s)
  expect notices(tab) == []
}

// It has every piece that it may, with long numbers, the longest name and a linked frame of six
// corners.
fn longest_link() -> Text {
  umbrellas = "_u.10000.10970.18000.10970".repeat(3)
  people = "_inventor.18750.1000" + "_inventor.14000.10000".repeat(7)
  fixtures = "_b.21000.23000.10000".repeat(5) + "_l.23000.14000.-2000".repeat(4)
  name = codec.base64_url("🌂".repeat(30))
  linked = "3_-100.-100_-200.-800_-100.-1300_400.-1300_1100.-1100_1100.-500"
  "/?b=0{umbrellas}{people}{fixtures}~{name}~3_160.340_490.350_820.360~{linked}~end"
}

const link_button = role(:button, "Copy a link to this umbrella")

// The list of messages may scroll, so the part of it that's in the window is what counts.
fn can_read_and_close(tab: BrowserTab, width: Int, height: Int) -> Bool {
  list = tab.bounding_box(css(".toasts"))
  tab.scroll_by(css(".toasts"), 0.0, -2000.0)
  top = tab.bounding_boxes(css(".toast"))[0].y
  tab.scroll_by(css(".toasts"), 0.0, 2000.0)
  bottom = tab.bounding_boxes(css(".toast")).map(it => it.y + it.height).max() else 0.0
  is_in_window(list, width, height)
    and top >= 0.0
    and bottom <= F64(height)
    and not tab.overflows_horizontally(css(".toasts, .toast, .toast span"))
}

test "however a phone is held, the longest link is all in view, and so can other messages be" {
  set_time_limit(120s)
  (short, long) = each((344, 568), (360, 640), (390, 844))
  (width, height) = each((short, long), (long, short))
  tab = open_phone(longest_link(), width, height)
  tab.set_frame_rate(5)
  for _ in 0..2 { tab.press_in(link_button, "enter") }
  wait(1s)
  expect shown_link(tab) == longest_link() and tab.count(css(".toast")) == 1
  expect tab.bounding_boxes(css(".toast *")).all(it => is_in_window(it, width, height))

  for _ in 0..3 { tab.press_in("Remove corner", "enter") }
  wait(1s)
  expect tab.count(css(".toast")) == 4 and can_read_and_close(tab, width, height)
}

test "the only link that's shown is the last one that was asked for" {
  tab = open_tab("/")
  tab.click(link_button)
  tab.press("a")
  tab.click(link_button)
  expect tab.count(css(".toast")) == 1
  expect shown_link(tab) == "/?street=1&frame=4_270.230_500.230_730.230"
}

test "the message goes once the link is copied" with Copier = DeniedCopier { refusals: 1 } {
  tab = open_tab("/")
  tab.click(link_button)
  tab.click(each(link_button, "Try again"))
  expect notices(tab) == ["The link is copied."]
}
