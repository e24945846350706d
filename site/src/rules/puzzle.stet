// A street, with the words that introduce it and one way to solve it.
import ./canopy { Design, Unfoldings }
import ./frame { Frame }
import ./geometry { Point, Segment }
import ./street { Street }
import ./verdict { forecast }

// The hint is the inventor's own answer.
pub data Puzzle { name: Text, story: Text, street: Street, hint: Design }

// Every street begins with an ordinary umbrella.
pub const first_design = design([(270, 230), (730, 230)], 4)

pub fn design(corners: [(Int, Int)], unfoldings: Unfoldings) -> Design {
  frame = Frame.through(corners.map(((x, y)) => Point { x, y })) else panic("that's no frame")
  Design { frame, unfoldings }
}

pub fn span(left_x: Int, left_y: Int, right_x: Int, right_y: Int) -> Segment {
  Segment { from: Point { x: left_x, y: left_y }, to: Point { x: right_x, y: right_y } }
}

pub fn solves(attempt: Design, street: Street) -> Bool {
  claim result == (forecast(attempt, street) is some(verdict) and verdict.is_won())

  forecast(attempt, street)?.is_won() == true
}
