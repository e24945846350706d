// A design as a short piece of text, for saving it or putting it in a link. "4_270.230_730.230" is
// four unfoldings of a frame with two corners.
import ./canopy { Design, Unfoldings }
import ./frame { Frame }
import ./geometry { Point }
import ./reach { if_in_reach }
import ./street { Street }

pub fn spell(design: Design) -> Text {
  "{design.unfoldings}_{design.frame.corners().map(corner => "{corner.x}.{corner.y}").join("_")}"
}

// The text may have come from anywhere, so this is none unless the design could be drawn there.
pub fn design_from(text: Str, street: Street) -> Design? {
  if_in_reach(any_design_from(text), street)
}

// This takes any frame, so the caller has to ask whether it's in reach.
pub fn any_design_from(text: Str) -> Design? {
  (times, rest) = text.cut('_')
  unfoldings = try Unfoldings.of(try times.to_int())
  var corners = List<Point>()
  for pair in (try rest).split('_') {
    (x, y) = pair.cut('.')
    corners.push(Point { x: try x.to_int(), y: try (try y).to_int() })
  }

  Design { frame: try Frame.through(corners), unfoldings }
}
