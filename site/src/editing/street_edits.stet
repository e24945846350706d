// The workshop's commands, which change its street's name, its wind and its pieces.
import widgets/toasts
import ../game
import ../rules/arranging { Grip }
import ../rules/challenge { Name, Plan, longest_name }
import ../rules/geometry { Point }
import ../rules/layout { Layout, Piece }
import ../rules/rain { Wind }
import ./changes { save_as_step }
import ./choice

fn current_layout() -> Layout { game.work.plan().layout }

pub fn rename(typed: Str) {
  name = Name.of(typed)
    else return toasts.show("A name needs 1 to {longest_name} characters.", kind: :error)

  save_as_step(game.work.with_plan(Plan { ..game.work.plan(), name }))
}

pub fn set_wind(wind: Wind) {
  save_as_step(game.work.with_layout(current_layout().with_wind(wind)))
}

// How far one press of an arrow moves a piece, in millimeters.
const piece_step = 100

// Moves the chosen piece by so many steps.
pub fn nudge_piece(right: Int, up: Int) {
  grip = choice.grip else return
  by = Point { x: right * piece_step, y: up * piece_step }
  nudged = arranging.moved(current_layout(), grip, by, game.design.frame)
  save_as_step(game.work.with_layout(nudged))
}

pub fn add_piece(piece: Piece) {
  more = arranging.with_piece(current_layout(), piece) else return
  save_as_step(game.work.with_layout(more))
  choice.choose(:piece(Grip { piece: more.pieces.size - 1 }), focus: :moves)
}

pub fn remove_piece() {
  grip = choice.grip else return
  if arranging.without(current_layout(), grip.piece) is some(fewer) {
    save_as_step(game.work.with_layout(fewer))
  } else if grip.piece == 0 {
    toasts.show("The first umbrella has the handles, so it stays.")
  } else {
    toasts.show("A street needs at least one person.")
  }
}
