// The commands that change the frame, or how many times it unfolds.
import widgets/toasts
import ../game
import ../rules/bending { Snag }
import ../rules/canopy { Design, Unfoldings }
import ../rules/frame { fewest_segments }
import ../rules/geometry { Point }
import ../rules/puzzle { first_design }
import ./changes { save_as_step }
import ./choice

// How far one press of an arrow moves a corner, in millimeters.
const corner_step = 80

// Moves the chosen corner by so many steps.
pub fn nudge_corner(right: Int, up: Int) {
  index = choice.corner else return
  target = game.corner_at(index).plus(Point { x: right * corner_step, y: up * corner_step })
  save_as_step(game.work.with_frame(bending.moved(game.design.frame, index, target, game.span)))
}

pub fn add_corner() {
  segment = bending.segment_to_split(game.design.frame, game.span) else return
  longer = bending.split(game.design.frame, segment, game.span) else panic("that segment has room")
  save_as_step(game.work.with_frame(longer))
  choice.choose(:corner(segment), focus: :moves_from_a_handle)
}

pub fn remove_corner() {
  shape = copy game.design.frame
  index = choice.corner else return toasts.show("Choose a corner first, by pressing it.")
  if bending.without(shape, index) is some(simpler) {
    save_as_step(game.work.with_frame(simpler))
  } else if shape.segment_count() == fewest_segments {
    toasts.show("A frame needs at least one corner.")
  } else {
    toasts.show("That corner's neighbors are too far apart, or too close, for one segment to join.")
  }
}

pub fn even_up() {
  even = bending.evened(game.design.frame, game.span) catch snag {
    return toasts.show(excuse(snag))
  }

  save_as_step(game.work.with_frame(even))
}

table excuse(snag: Snag) -> Str {
  :no_frame     => "Evening up would make a segment in the middle too long, or too short."
  :out_of_reach => "Evening up would put a corner at the picture's edge, or past it."
}

pub fn set_unfoldings(unfoldings: Unfoldings) {
  save_as_step(game.work.with_design(Design { ..game.design, unfoldings }))
}

pub fn start_over() { save_as_step(game.work.with_design(first_design)) }
