// Which segments of the rib show a plus.
import ./geometry { Point, Segment, squared_distance }

// A knob and a plus that are this far apart don't touch, even if one swells under the pointer. It
// comes from their sizes in handles.stet and handles.css. With its stroke, a knob's radius is 295
// and a plus's is 208, so the most that they need is 295 + 1.3 * 208, or 565.
const clearance = 570

fn are_apart(a: Point, b: Point) -> Bool { squared_distance(a, b) >= clearance * clearance }

// The index of each segment that can be split, and whose middle is clear of the corners and of the
// pluses before it.
pub fn with_room(rib: [Segment], can_split: [Bool]) -> List<Int> {
  require rib.size == can_split.size > 0
  claim every i in result { 0 <= i < rib.size and can_split[i] }

  // No plus is under a knob, or under another plus.
  claim every i in result {
    (every corner in rib[1..] { are_apart(corner.from, rib[i].middle()) })
      and every j in result { j == i or are_apart(rib[j].middle(), rib[i].middle()) }
  }

  // One is left out only for want of room.
  claim every i in 0..rib.size {
    result.has(i)
      or not can_split[i]
      or (any corner in rib[1..] { not are_apart(corner.from, rib[i].middle()) })
      or any j in result { not are_apart(rib[j].middle(), rib[i].middle()) }
  }

  var shown = List<Int>()
  for i, segment in rib {
    middle = segment.middle()
    has_room = rib[1..].all(it => are_apart(it.from, middle))
      and shown.all(j => are_apart(rib[j].middle(), middle))
    if can_split[i] and has_room { shown.push(i) }
  }

  shown
}
