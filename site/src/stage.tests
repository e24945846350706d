// What's drawn in a street is measured in the browser, and set beside what's judged.
import test_tabs { BrowserTab, css }
import ./page_helpers { open_street }
import ./rules/atlas { StreetNumber, puzzle_at }
import ./rules/geometry { Area }
import ./rules/street { Figure }

with test_tabs

// Street 12 has every figure, and a window box. The made-up ones show that the page makes up the
// same streets as the rules' tests do.
const sampled: List<StreetNumber> = [9, 12, 13, 999]

expect Figure.all.all(figure => puzzle_at(12).street.people.any(it => it.figure == figure))

// Its corner is in reach on every street.
const flat_frame = "3_500.0"

// An upright rectangle in the street's millimeters. Unlike an Area, it can be anywhere.
data Extent { left: Int, right: Int, bottom: Int, top: Int }

fn extent_of(area: Area) -> Extent {
  Extent { left: area.left, right: area.right, bottom: area.bottom, top: area.top }
}

// Where each match is drawn, without the width of its strokes.
fn measure(tab: BrowserTab, selector: Str) -> List<Extent> {
  picture = tab.bounding_box(css("#stage"))
  tab.bounding_boxes(css(selector)).map(box => {
    (x, y) = (box.x - picture.x, box.y - picture.y)
    Extent {
      left: millimeters(x, picture.width),
      right: millimeters(x + box.width, picture.width),
      bottom: street_height - millimeters(y + box.height, picture.width),
      top: street_height - millimeters(y, picture.width),
    }
  })
}

fn millimeters(pixels: F64, picture_width: F64) -> Int {
  (pixels * F64(street_width) / picture_width).round().to_int_clamped()
}

test "each person is drawn to fill the area that has to be kept dry" {
  number = sampled[each(0..sampled.size)]
  people = puzzle_at(number).street.people
  tab = open_street(number, flat_frame)
  bodies = measure(tab, ".person .body")
  expect bodies.size == people.size
  for i, person in people {
    (drawn, judged) = (bodies[i], person.area)

    // The top of the head is what a canopy has to clear, so that's held closest.
    expect (drawn.top - judged.top).abs() <= 10
    expect 0 <= drawn.left - judged.left <= 70 and 0 <= judged.right - drawn.right <= 70
    expect 0 <= drawn.bottom - judged.bottom <= 40
  }
}

test "each bed's soil is drawn just where the rain has to get to" {
  number = sampled[each(0..sampled.size)]
  soil = measure(open_street(number, flat_frame), ".planter")
    .map(it => { Extent { ..it, bottom: it.top } })
  expect soil == puzzle_at(number).street.beds.map(extent_of)
}

fn Extent.holds(self, other: Extent, margin: Int = 0) -> Bool {
  @left - margin <= other.left
    and other.right <= @right + margin
    and @bottom - margin <= other.bottom
    and other.top <= @top + margin
}

// Spots 20 mm apart, all over a part.
fn spots_in(part: Extent) -> List<Extent> {
  var spots = List<Extent>()
  for x in part.left..=part.right by 20 {
    for y in part.bottom..=part.top by 20 {
      spots.push(Extent { left: x, right: x, bottom: y, top: y })
    }
  }

  spots
}

// Street 9's lantern hangs to the left. On street 12, one hangs to the right and two sit on top.
test "a lamppost is drawn wherever it can be struck, and nowhere else" {
  number = sampled[each(0..sampled.size)]
  parts = puzzle_at(number).street.lamps.flat_map(it => it.parts).map(extent_of)
  shapes = measure(open_street(number, flat_frame), ".lamp :not(g, .glow)")
  expect shapes.filter(shape => not parts.any(part => part.holds(shape))) == []

  // A lantern narrows toward its base, so it doesn't quite fill its box.
  bare = parts.flat_map(spots_in).filter(spot => not shapes.any(it => it.holds(spot, margin: 50)))
  expect bare.first() is none
}

test "a windy street shows its wind, by an arrow and a number" {
  expect open_street(1, flat_frame).count(css(".vane")) == 0
  (number, strength, side, direction) = each((4, 4, "right", 1), (9, 2, "left", -1))
  tab = open_street(number, flat_frame)
  expect tab.texts(css(".vane text")) == ["Wind {strength}"]
  expect tab.attribute(css(".vane"), "aria-label") == "Wind {strength}, blowing to the {side}"
  expect tab.attribute(css(".vane path"), "transform")?.ends_with("scale({direction} 1)") == true
}
