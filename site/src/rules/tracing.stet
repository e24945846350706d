// The proof that a player can move a corner to its place in any hint. Nothing here runs.
import ./bending { moved }
import ./frame { Frame, locate, place }
import ./geometry { Point, Segment }
import ./reach { is_in_reach }

// The picture's edge never stops a corner short of its place in a hint. Any frame that's in reach
// can be one.
pub proof fn any_hint_can_be_traced(shape: Frame, corner: Int, hint: Frame, span: Segment) {
  require is_an_umbrella(span) and is_in_reach(hint, span)
  require 0 <= corner < shape.corners().size == hint.corners().size
  require hint.corners()
    == shape.corners()[..corner] + [hint.corners()[corner]] + shape.corners()[corner + 1..]

  spec circle = place(hint.corners()[corner], span)
  claim if locate(circle, span) returns _ {
    if moved(shape, corner, circle, span) returns traced { traced.corners() == hint.corners() }
  }

  proof frame.stays_near_left_tip(hint.points, corner + 1)
  proof locate_undoes_place(hint.corners()[corner], span)
}

// The workshop's limits for an umbrella, which every street keeps.
spec fn is_an_umbrella(span: Segment) -> Bool {
  0 <= span.from.x <= span.to.x - 1500
    and span.to.x <= 24_000
    and 0 <= span.from.y <= 14_000
    and 0 <= span.to.y <= 14_000
}

// Rounding to the millimeter moves a corner by less than half a thousandth of such a span.
proof fn locate_undoes_place(corner: Point, span: Segment) {
  require is_an_umbrella(span) and corner.x.abs() <= 6000 and corner.y.abs() <= 6000
  claim if locate(place(corner, span), span) returns found { found == corner }

  (run, rise) = (span.to.x - span.from.x, span.to.y - span.from.y)
  point = place(corner, span)
  x = 1000 * (point.x - span.from.x) - (corner.x * run - corner.y * rise)
  y = 1000 * (point.y - span.from.y) - (corner.x * rise + corner.y * run)
  proof error_is_small(x, y, run, rise)
  proof error_is_small(y, -x, run, rise)
  squared = run * run + rise * rise
  proof rounds_to(corner.x, x * run + y * rise, squared)
  proof rounds_to(corner.y, y * run - x * rise, squared)
}

proof fn error_is_small(x: Int, y: Int, run: Int, rise: Int) {
  require x.abs() <= 500 and y.abs() <= 500 and run >= 1500
  claim 2 * (x * run + y * rise).abs() < run * run + rise * rise
}

proof fn rounds_to(whole: Int, error: Int, divisor: Int) {
  require 2 * error.abs() < divisor
  claim (whole * divisor + error + divisor / 2).floor_div(divisor) == whole
}
