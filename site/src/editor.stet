// What the player does to the design, and to the workshop's street. Each change is one step for
// Undo, and so is a whole drag.
import widgets/toasts
import ./editing/choice
import ./editing/drags
import ./editing/history
import ./game
import ./rules/arranging { Grip }
import ./rules/bending { Snag }
import ./rules/canopy { Design, Unfoldings }
import ./rules/challenge { Name, Plan, longest_name }
import ./rules/frame
import ./rules/geometry { Point }
import ./rules/layout { Piece }
import ./rules/place { Work }
import ./rules/puzzle
import ./rules/rain { Wind }

fn change_to(work: Work) {
  drags.let_go()
  if work == game.work { return }
  before = copy game.work
  history.show_unsaved(work)
  history.save_shown_as_step(before)
}

// How far one press of an arrow moves a corner, in millimeters.
const corner_step = 80

// Moves the chosen corner by so many steps.
pub fn nudge_corner(right: Int, up: Int) {
  corner = choice.corner else return
  from = game.corner_at(corner)
  target = Point { x: from.x + right * corner_step, y: from.y + up * corner_step }
  change_to(game.work.with_frame(bending.moved(game.design.frame, corner, target, game.span)))
}

// How far one press of an arrow moves a piece, in millimeters.
const piece_step = 100

// Moves the chosen piece by so many steps.
pub fn nudge_piece(right: Int, up: Int) {
  grip = choice.grip else return
  by = Point { x: right * piece_step, y: up * piece_step }
  change_to(
    game.work.with_layout(arranging.moved(game.work.plan().layout, grip, by, game.design.frame))
  )
}

pub fn add_corner() {
  segment = bending.segment_to_split(game.design.frame, game.span) else return
  longer = bending.split(game.design.frame, segment, game.span) else panic("that segment has room")
  change_to(game.work.with_frame(longer))
  choice.choose(:corner(segment), focus: :moves_from_a_handle)
}

pub fn remove_corner() {
  shape = copy game.design.frame
  corner = choice.corner else return toasts.show("Choose a corner first, by pressing it.")
  if bending.without(shape, corner) is some(simpler) {
    change_to(game.work.with_frame(simpler))
  } else if shape.segment_count() == frame.fewest_segments {
    toasts.show("A frame needs at least one corner.")
  } else {
    toasts.show("That corner's neighbors are too far apart, or too close, for one segment to join.")
  }
}

pub fn even_up() {
  even = bending.evened(game.design.frame, game.span) catch snag {
    return toasts.show(excuse(snag))
  }

  change_to(game.work.with_frame(even))
}

table excuse(snag: Snag) -> Str {
  :no_frame     => "Evening up would make a segment in the middle too long, or too short."
  :out_of_reach => "Evening up would put a corner at the picture's edge, or past it."
}

pub fn set_unfoldings(unfoldings: Unfoldings) {
  change_to(game.work.with_design(Design { ..game.design, unfoldings }))
}

pub fn start_over() { change_to(game.work.with_design(puzzle.first_design)) }

pub fn rename(typed: Str) {
  name = Name.of(typed)
    else return toasts.show("A name needs 1 to {longest_name} characters.", kind: :error)

  change_to(game.work.with_plan(Plan { ..game.work.plan(), name }))
}

pub fn set_wind(wind: Wind) {
  change_to(game.work.with_layout(game.work.plan().layout.with_wind(wind)))
}

pub fn add_piece(piece: Piece) {
  more = arranging.with_piece(game.work.plan().layout, piece) else return
  change_to(game.work.with_layout(more))
  choice.choose(:piece(Grip { piece: more.pieces.size - 1 }), focus: :moves)
}

pub fn remove_piece() {
  grip = choice.grip else return
  if arranging.without(game.work.plan().layout, grip.piece) is some(fewer) {
    change_to(game.work.with_layout(fewer))
  } else if grip.piece == 0 {
    toasts.show("The first umbrella has the handles, so it stays.")
  } else {
    toasts.show("A street needs at least one person.")
  }
}

pub fn step_back() {
  // A drag that this ends is undone at once, so there's nothing to say about it.
  drags.let_go(is_quiet: true)
  history.step_back()
}

pub fn step_forward() {
  drags.let_go()
  history.step_forward()
}
