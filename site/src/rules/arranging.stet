// The changes that a maker can make to a layout. They only propose pieces, and `Layout.of` decides
// whether those make a layout.
import ./frame { Frame }
import ./geometry { Point, Segment }
import ./layout { Layout, Piece, make_a_layout }
import ./puzzle
import ./reach { is_in_reach }
import ./street { Figure }

// The ends are a bed's, or else an umbrella's tips.
pub type Part = whole | left_end | right_end | lantern

// Something that can be chosen and moved. `piece` is an index into the layout's pieces.
pub data Grip { piece: Int, part: Part = :whole }

pub fn parts_of(piece: Piece) -> List<Part> {
  match piece.kind() {
    :person => [:whole]
    :umbrella | :bed => [:whole, :left_end, :right_end]
    :lamppost => [:whole, :lantern]
  }
}

pub fn grips_of(layout: Layout) -> List<Grip> {
  var grips = List<Grip>()
  for i, piece in layout.pieces {
    for part in parts_of(piece) { grips.push(Grip { piece: i, part }) }
  }

  grips
}

// A person is where their feet are, a bed where its left end is, and a lantern where its top is.
pub fn position(piece: Piece, part: Part) -> Point {
  match (piece, part) {
    (:umbrella(span), :left_end) => span.from
    (:umbrella(span), :right_end) => span.to
    (:umbrella(span), _) => span.middle()
    (:person(_, x, floor), _) => Point { x, y: floor }
    (:bed(_, right, floor), :right_end) => Point { x: right, y: floor }
    (:bed(left, _, floor), _) => Point { x: left, y: floor }
    (:lamppost(x, height, reach), :lantern) => Point { x: x + reach, y: height }
    (:lamppost(x, _, _), _) => Point { x, y: 0 }
  }
}

// Moves a part by so many millimeters, whatever the limits. A lamppost and a bed's end only go
// sideways.
fn shifted(piece: Piece, part: Part, by: Point) -> Piece {
  claim result.kind() == piece.kind()

  match (piece, part) {
    (:umbrella(span), :left_end) => :umbrella(Segment { ..span, from: span.from.plus(by) })
    (:umbrella(span), :right_end) => :umbrella(Segment { ..span, to: span.to.plus(by) })
    (:umbrella(span), _) => :umbrella(Segment { from: span.from.plus(by), to: span.to.plus(by) })
    (:person(figure, x, floor), _) => :person(figure, x + by.x, floor + by.y)
    (:bed(left, right, floor), :left_end) => :bed(left + by.x, right, floor)
    (:bed(left, right, floor), :right_end) => :bed(left, right + by.x, floor)
    (:bed(left, right, floor), _) => :bed(left + by.x, right + by.x, floor + by.y)
    (:lamppost(x, height, reach), :lantern) => :lamppost(x, height + by.y, reach + by.x)
    (:lamppost(x, height, reach), _) => :lamppost(x + by.x, height, reach)
  }
}

// Whether nothing differs but one piece, which is still of its kind.
spec fn differs_only_at(index: Int, changed: Layout, layout: Layout) -> Bool {
  changed.wind == layout.wind
    and changed.pieces.size == layout.pieces.size
    and changed.pieces[index].kind() == layout.pieces[index].kind()
    and every i, other in layout.pieces { i == index or changed.pieces[i] == other }
}

// Moves a part by so many millimeters, or as near to that as it can go. `shape` is the frame that
// has to stay in reach.
pub fn moved(layout: Layout, grip: Grip, by: Point, shape: Frame) -> Layout {
  require 0 <= grip.piece < layout.pieces.size
  claim differs_only_at(grip.piece, result, layout)
  claim if is_in_reach(shape, layout.first_span()) { is_in_reach(shape, result.first_span()) }
  claim if moved_exactly(layout, grip, by, shape) is some(asked) { result == asked }

  if moved_exactly(layout, grip, by, shape) is some(asked) { return asked }

  // It goes straight until it meets a limit, and then slides along that.
  target = position_in(layout, grip).plus(by)
  stopped = farthest(layout, grip, by, shape)
  slid = farthest(stopped, grip, Point { x: target.x - position_in(stopped, grip).x, y: 0 }, shape)
  farthest(slid, grip, Point { x: 0, y: target.y - position_in(slid, grip).y }, shape)
}

pub fn position_in(layout: Layout, grip: Grip) -> Point {
  position(layout.pieces[grip.piece], grip.part)
}

fn moved_exactly(layout: Layout, grip: Grip, by: Point, shape: Frame) -> Layout? {
  require 0 <= grip.piece < layout.pieces.size

  spec piece = shifted(layout.pieces[grip.piece], grip.part, by)
  spec asked = layout.pieces[..grip.piece] + [piece] + layout.pieces[grip.piece + 1..]
  claim (result is not none)
    == (make_a_layout(asked) and asked[0] is :umbrella(span) and is_in_reach(shape, span))
  claim if result is some(changed) {
    changed.pieces == asked
      and differs_only_at(grip.piece, changed, layout)
      and is_in_reach(shape, changed.first_span())
  }

  var pieces = layout.pieces
  pieces[grip.piece] = shifted(pieces[grip.piece], grip.part, by)
  changed = try Layout.of(layout.wind, pieces)
  if is_in_reach(shape, changed.first_span()) { changed } else { none }
}

// Goes as much of the way as it can, in a straight line. It's found by halving, to the millimeter.
fn farthest(layout: Layout, grip: Grip, by: Point, shape: Frame) -> Layout {
  require 0 <= grip.piece < layout.pieces.size
  claim differs_only_at(grip.piece, result, layout)
  claim if is_in_reach(shape, layout.first_span()) { is_in_reach(shape, result.first_span()) }

  length = max(by.x.abs(), by.y.abs())
  var best = layout, allowed = 0, refused = length + 1
  while refused - allowed > 1 {
    tried = (allowed + refused) / 2
    step = Point { x: by.x * tried / length, y: by.y * tried / length }
    if moved_exactly(layout, grip, step, shape) is some(changed) {
      best = changed
      allowed = tried
    } else {
      refused = tried
    }
  }

  best
}

// Adds a piece at the end of the list.
pub fn with_piece(layout: Layout, piece: Piece) -> Layout? {
  claim (result is not none) == make_a_layout(layout.pieces + [piece])
  claim if result is some(more) {
    more.wind == layout.wind and more.pieces == layout.pieces + [piece]
  }

  Layout.of(layout.wind, layout.pieces + [piece])
}

// The first umbrella stays, and so does the last person.
pub fn without(layout: Layout, index: Int) -> Layout? {
  require 0 <= index < layout.pieces.size

  spec rest = layout.pieces[..index] + layout.pieces[index + 1..]
  claim (result is not none) == (index > 0 and make_a_layout(rest))
  claim if result is some(fewer) { fewer.wind == layout.wind and fewer.pieces == rest }

  if index == 0 { return none }
  var pieces = layout.pieces
  _ = pieces.remove(index)
  Layout.of(layout.wind, pieces)
}

// Where along the street a new piece is least likely to hide another. Any new piece has room there.
fn emptiest_spot(layout: Layout) -> Int {
  taken = grips_of(layout).map(grip => position_in(layout, grip).x)
  spots = List.filled_by(41, i => 2000 + 500 * i)
  spots.max_by(x => taken.map(it => (it - x).abs()).min() else panic("a layout has pieces"))
    else panic("there are spots")
}

// One of each thing that can be added, at the emptiest spot.
pub fn new_pieces(layout: Layout) -> List<Piece> { pieces_at(emptiest_spot(layout)) }

fn pieces_at(x: Int) -> List<Piece> {
  Figure.all.map(figure => Piece.person(figure, x, 0)) + [
    Piece.bed(x - 1000, x + 1000, 0),
    Piece.lamppost(x, 5000, 0),
    Piece.umbrella(puzzle.span(x - 2000, 4000, x + 2000, 4000)),
  ]
}
