// What the page shows when the browser won't copy a link.
import test_tabs { BrowserTab, css, open_tab, wait }
import ./page_helpers { heading, is_in_window, notices, open_and_wait, open_phone }
import ./sharing { Copier }

type DeniedCopier { is_denied: Bool = true }

DeniedCopier is Copier {
  fn write(self, _link: Str) -> Copier.write {
    if @is_denied { :refused } else { :copied }
  }
}

with test_tabs, Copier = DeniedCopier {}

// The link that the message ends with, without its origin.
fn shown_link(tab: BrowserTab) -> Text {
  "/?{tab.texts(css(".toast span"))[0].cut('?').1 else panic("it holds no link")}"
}

test "a link that wasn't copied is shown once, fits a phone, and can be closed" {
  (width, height) = each((390, 844), (844, 390))
  tab = open_phone("/?street=1&frame=4_160.340_820.360", width, height)
  tab.set_frame_rate(5)
  tab.tap("Copy to the workshop")
  open_and_wait(tab)
  for _ in 0..3 { tab.tap("Share this street") }
  wait(1m)
  expect tab.bounding_boxes(css(".toast *")).all(it => is_in_window(it, width, height))
  expect tab.count(css(".toast")) == 1 and not tab.overflows_horizontally(css(".toast"))
  expect heading(open_tab(shown_link(tab), browser: "friend"))
    == ["A friend's street", "First Drops"]
  tab.tap("Dismiss")
  wait(1s)
  expect notices(tab) == []
}
