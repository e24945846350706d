// Steps and questions that the page's tests share.
import test_tabs { BrowserTab, css }
import ./rules/geometry { Point }

// The points of a path that's made of straight lines.
pub fn points_of(tab: BrowserTab, selector: Str) -> List<Point> {
  path = tab.attribute(css(selector), "d") else panic("{selector} isn't a path")
  path.replace("M", "L").split('L').list().filter_map(pair => {
    (x, y) = pair.cut(' ')
    Point { x: try x.to_int(), y: try (try y).to_int() }
  })
}

pub fn segment_count(tab: BrowserTab) -> Text { tab.texts(css(".segment-count")).join("|") }
