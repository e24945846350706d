// A street as its maker lays it out: a wind, and pieces that keep within the workshop's limits.
import ./geometry { Point, Segment, street_height, street_width }
import ./puzzle { first_design }
import ./rain { Wind }
import ./reach { is_in_reach }
import ./street { Figure, Street, lantern_radius, post_radius, soil_height }

// A piece may have any numbers, since it's only proposed. `Layout.of` decides.
pub type Piece =
  | umbrella(span: Segment)
  | person(figure: Figure, x: Int, floor: Int)
  | bed(left: Int, right: Int, floor: Int)
  | lamppost(x: Int, height: Int, reach: Int)

pub table Kind | most: Int {
  umbrella     | 3
  person       | 8
  bed          | 5
  lamppost     | 4
}

pub fn Piece.kind(self) -> Kind {
  match self {
    :umbrella(_) => :umbrella
    :person(_, _, _) => :person
    :bed(_, _, _) => :bed
    :lamppost(_, _, _) => :lamppost
  }
}

const narrowest_umbrella = 1500
const narrowest_bed = 500
const lowest_lamppost = 2000
const longest_arm = 2000

// The first piece is the umbrella that has the handles.
pub type Layout { pub readonly wind: Wind, pub readonly pieces: List<Piece> }
  claim make_a_layout(@pieces)

// Whether these pieces keep a layout's rules. It has its own numbers, so that a slip in the code
// can't change them too.
pub spec fn make_a_layout(pieces: [Piece]) -> Bool {
  1 <= pieces.count(it => it is :person(_, _, _)) <= 8
    and pieces.count(it => it is :bed(_, _, _)) <= 5
    and pieces.count(it => it is :lamppost(_, _, _)) <= 4
    and pieces.count(it => it is :umbrella(_)) <= 3
    and (every piece in pieces { keeps_its_limits(piece) })
    and pieces[0] is :umbrella(span)
    and is_in_reach(first_design.frame, span)
}

pub spec fn keeps_its_limits(piece: Piece) -> Bool {
  match piece {
    :umbrella(span) => is_in_picture(span.from.x, span.from.y)
      and is_in_picture(span.to.x, span.to.y)
      and span.to.x - span.from.x >= 1500
    :person(figure, x, floor) => is_in_picture(x - figure.width / 2, floor)
      and is_in_picture(x + figure.width / 2, floor + figure.height)
    :bed(left, right, floor) =>
      is_in_picture(left, floor) and is_in_picture(right, floor + 400) and right - left >= 500
    :lamppost(x, height, reach) => is_in_picture(min(x - 60, x + reach - 280), height)
      and is_in_picture(max(x + 60, x + reach + 280), height)
      and height >= 2000
      and reach.abs() <= 2000
  }
}

spec fn is_in_picture(x: Int, y: Int) -> Bool { 0 <= x <= 24_000 and 0 <= y <= 14_000 }

// The layout that has these pieces, if there is one.
pub fn Layout.of(wind: Wind, pieces: [Piece]) -> Layout? {
  claim (result is not none) == make_a_layout(pieces)
  claim if result is some(layout) { layout.wind == wind and layout.pieces == pieces }

  if not pieces.all(is_within_limits) { return none }
  if pieces.count(it => it.kind() == :person) == 0 { return none }
  if Kind.all.any(kind => pieces.count(it => it.kind() == kind) > kind.most) { return none }
  :umbrella(span) = pieces[0] else return none
  if is_in_reach(first_design.frame, span) { Layout { wind, pieces: pieces.list() } } else { none }
}

// A link can hold any number, so each is bounded before it's added to.
fn is_within_limits(piece: Piece) -> Bool {
  claim result == keeps_its_limits(piece)
  claim never panics

  match piece {
    :umbrella(span) =>
      is_inside(span.from) and is_inside(span.to) and span.from.x + narrowest_umbrella <= span.to.x
    :person(figure, x, floor) =>
      is_clear_of_ends(x, figure.width / 2) and 0 <= floor <= street_height - figure.height
    :bed(left, right, floor) => 0 <= left < right <= street_width
      and left + narrowest_bed <= right
      and 0 <= floor <= street_height - soil_height
    :lamppost(x, height, reach) => is_clear_of_ends(x, post_radius)
      and lowest_lamppost <= height <= street_height
      and -longest_arm <= reach <= longest_arm
      and is_clear_of_ends(x + reach, lantern_radius)
  }
}

fn is_inside(tip: Point) -> Bool { 0 <= tip.x <= street_width and 0 <= tip.y <= street_height }

fn is_clear_of_ends(x: Int, radius: Int) -> Bool { radius <= x <= street_width - radius }

// The tips of the umbrella that has the handles.
pub fn Layout.first_span(self) -> Segment {
  claim @pieces[0] == :umbrella(result)
  claim never panics

  :umbrella(span) = @pieces[0] else panic("a layout begins with an umbrella")
  span
}

// What's drawn and judged.
pub fn Layout.street(self) -> Street {
  claim result.wind == @wind
  claim result.spans
    == @pieces.filter_map(it => if it is :umbrella(span) { some(span) } else { none })
  claim result.people.size == @pieces.count(it => it is :person(_, _, _))
  claim result.beds.size == @pieces.count(it => it is :bed(_, _, _))
  claim result.lamps.size == @pieces.count(it => it is :lamppost(_, _, _))
  claim never panics

  var built = Street { wind: @wind, spans: [] }
  for piece in @pieces {
    match piece {
      :umbrella(span) => built.spans.push(span)
      :person(figure, x, floor) => built.people.push(street.person(figure, x, floor: floor))
      :bed(left, right, floor) => built.beds.push(street.bed(left, right, floor: floor))
      :lamppost(x, height, reach) => built.lamps.push(street.lamp(x, height, reach: reach))
    }
  }

  built
}

// Every street that the page can show is within the workshop's limits. atlas.tests tries all 999.
pub fn Layout.copied_from(original: Street) -> Layout {
  pieces = original.spans.map(span => Piece.umbrella(span))
    + original.people.map(it => Piece.person(it.figure, it.area.middle(), it.area.bottom))
    + original.beds.map(it => Piece.bed(it.left, it.right, it.top - soil_height))
    + original.lamps.map(it => Piece.lamppost(it.x, it.height, it.reach))
  Layout.of(original.wind, pieces) else panic("that street breaks the workshop's limits")
}

pub fn Layout.with_wind(self, wind: Wind) -> Layout { Layout { ..self, wind } }
