import ./helpers { at, segment }
import ./layout { Kind }
import ./puzzle { first_design }
import ./town { town }

// Street 6 has an umbrella, four people, two beds and two lampposts, in that order.
const row = Layout.copied_from(town[5].street)
const spare_umbrella = Piece.umbrella(segment(1000, 4000, 5000, 4000))
const hint = town[5].hint.frame

fn after(piece: Int, part: Part, right: Int, up: Int) -> Piece {
  moved(row, Grip { piece, part }, at(right, up), hint).pieces[piece]
}

test "each part moves by just what's asked, and takes nothing else with it" {
  expect after(0, :whole, 100, -200) == :umbrella(segment(7100, 4300, 17_100, 4300))
  expect after(0, :left_end, 100, -200) == :umbrella(segment(7100, 4300, 17_000, 4500))
  expect after(0, :right_end, 100, -200) == :umbrella(segment(7000, 4500, 17_100, 4300))
  expect after(2, :whole, 100, -200) == :person(:baker, 13_300, 7000)
  expect after(5, :whole, 100, 200) == :bed(2100, 4700, 200)
  expect after(5, :left_end, 100, 200) == :bed(2100, 4600, 0)
  expect after(5, :right_end, 100, 200) == :bed(2000, 4700, 0)
  expect after(7, :whole, 100, 200) == :lamppost(5700, 8600, 1700)
  expect after(7, :lantern, 100, 200) == :lamppost(5600, 8800, 1800)
}

const far = 50_000

test "a move stops at a limit, and slides along it" {
  expect after(3, :whole, far, 300) == :person(:postman, 23_650, 300)
  expect after(3, :whole, 300, -far) == :person(:postman, 8700, 0)
  expect after(3, :whole, -far, far) == :person(:postman, 350, 12_150)
  expect after(5, :whole, far, far) == :bed(21_400, 24_000, 13_600)
  expect after(5, :right_end, -far, far) == :bed(2000, 2500, 0)
  expect after(5, :left_end, far, 0) == :bed(4100, 4600, 0)
  expect after(7, :whole, far, far) == :lamppost(22_020, 8600, 1700)
  expect after(7, :whole, -far, 0) == :lamppost(60, 8600, 1700)
  expect after(7, :lantern, -far, -far) == :lamppost(5600, 2000, -2000)
  expect after(7, :lantern, far, far) == :lamppost(5600, 14_000, 2000)
  expect after(0, :right_end, -far, 0) == :umbrella(segment(7000, 4500, 8500, 4500))
}

// These tips are 10 m apart, so the hint's top corner is 4600 above them, and the starting
// frame's corners are 2300 above them.
test "the first umbrella stops where either frame would go out of reach" {
  expect after(0, :whole, 0, far) == :umbrella(segment(7000, 9250, 17_000, 9250))
  flat = puzzle.design([(500, 0)], 3).frame
  expect position_in(moved(row, Grip { piece: 0 }, at(0, far), flat), Grip { piece: 0 }).y == 11_550
}

type Pull = Int where -30_000 <= it <= 30_000

test "whatever is pulled, it ends where it was sent or at a limit, with both frames in reach" (
  pulls: List<(u8, u8, Pull, Pull)>,
) {
  var layout = with_piece(row, spare_umbrella) else panic("there's room")
  for (piece_pick, part_pick, x, y) in pulls {
    piece = Int(piece_pick) % layout.pieces.size
    parts = parts_of(layout.pieces[piece])
    grip = Grip { piece, part: parts[Int(part_pick) % parts.size] }
    target = position_in(layout, grip).plus(at(x, y))
    layout = moved(layout, grip, at(x, y), hint)
    expect [hint, first_design.frame].all(it => is_in_reach(it, layout.street().spans[0]))

    // The first umbrella's limits slant, so its last slide may leave it some room sideways.
    reached = position_in(layout, grip)
    (right, up) = ((target.x - reached.x).sign(), (target.y - reached.y).sign())
    for step in [at(if piece == 0 { 0 } else { right }, 0), at(0, up)] {
      expect (moved_exactly(layout, grip, step, hint) else layout) == layout
    }
  }
}

test "each kind can be added until there's the most of it, at the emptiest spot" {
  expect emptiest_spot(row) == 10_000
  var layout = row
  for _ in 0..9 {
    for piece in new_pieces(layout) { layout = with_piece(layout, piece) else layout }
  }

  expect Kind.all.map(kind => layout.pieces.count(it => it.kind() == kind)) == [3, 8, 5, 4]
  for x in [2000, 22_000] {
    for piece in pieces_at(x) { expect with_piece(row, piece) is not none }
  }
}

test "everything can be removed but the first umbrella and the last person" {
  var layout = with_piece(row, spare_umbrella) else panic("there's room")
  for index in reverse 0..layout.pieces.size { layout = without(layout, index) else layout }
  expect layout.pieces == row.pieces[..2]
}
