// What the player does to the design, and to the workshop's street. Each change is one step for
// Undo, and so is a whole drag.
import widgets/toasts
import ./editing/choice { Handle }
import ./editing/history
import ./game
import ./progress
import ./rules/arranging { Grip }
import ./rules/atlas
import ./rules/bending { Snag }
import ./rules/canopy { Design, Unfoldings }
import ./rules/challenge { Name, Plan, longest_name }
import ./rules/frame { Frame }
import ./rules/geometry { Point, street_width }
import ./rules/layout { Kind, Layout, Piece }
import ./rules/place { Place, Work }
import ./rules/puzzle
import ./rules/rain { Wind }

// `pressed` is where the pointer went down, in the window, and `start` is where the handle was
// then.
data Drag { pointer: Int, handle: Handle, pressed: (F64, F64), start: Point, before: Work }

var drag: Drag? = none

pub var shows_hint = false

pub live is_dragging = @drag is not none

fn change_to(work: Work) {
  let_go()
  if work == game.work { return }
  before = copy game.work
  history.show_unsaved(work)
  history.save_shown_as_step(before)
}

pub fn visit(destination: Place) {
  cancel_drag()
  history.clear()
  choice.clear()
  @shows_hint = false
  game.go_to(destination)
}

// From a street that has no number, the next two both lead back to the last one that had.
pub fn visit_next() {
  visit(:numbered(game.number.map(atlas.after) else progress.last_visited()))
}

pub fn visit_previous() {
  visit(:numbered(game.number.map(it => it - 1) else progress.last_visited()))
}

// Without this, the next change here would be saved over the other tab's work.
task follow_other_tabs {
  restart on game.saved_draft

  old_draft = copy game.draft
  if not game.take_newer_draft() { return }
  cancel_drag()
  if game.work == old_draft {
    // It's a step like any other, so that Undo brings back what was here.
    history.record_as_step(old_draft)
    history.show_unsaved(game.draft)
  } else {
    // A linked design stays in view, as if the link had just been followed.
    history.clear()
    history.record_as_step(game.draft)
  }
}

// It may have been forgotten in another tab. Nothing that's done in it could be saved.
task leave_forgotten_street {
  run while game.bookmark is :friends(key) and not progress.friends_keys.has(key)

  visit(:numbered(progress.last_visited()))
}

pub fn open_umbrella() {
  let_go()
  game.open_umbrella()
}

pub fn toggle_hint() {
  if game.scene.hint is none { return }
  @shows_hint = not @shows_hint

  // The hint is hidden during the opening and the rain.
  if @shows_hint and game.round.is_under_way() { game.call_off_shower() }
}

pub fn put_down_piece() {
  if choice.grip is not none and @drag is none { choice.clear() }
}

fn can_grab(event: PointerEvent) -> Bool { event.button == 0 and @drag is none }

pub fn grab(corner: Int, event: PointerEvent) {
  if can_grab(event) { start_drag(corner, event, game.work) }
}

// Splits a segment, and picks up the new corner.
pub fn grab_middle(segment: Int, event: PointerEvent) {
  if not can_grab(event) { return }
  before = copy game.work
  history.show_unsaved(
    game.work.with_frame(bending.split(before.design.frame, segment, game.span) else return)
  )
  start_drag(segment, event, before)
}

fn start_drag(corner: Int, event: PointerEvent, before: Work) {
  hold(:corner(corner), game.corner_at(corner), event, before)
  game.call_off_shower()
}

// A verdict stands until the piece moves.
pub fn grab_piece(grip: Grip, event: PointerEvent) {
  if not can_grab(event) { return }
  hold(:piece(grip), arranging.position_in(game.work.plan().layout, grip), event, game.work)
}

fn hold(handle: Handle, start: Point, event: PointerEvent, before: Work) {
  pressed = (event.client_x, event.client_y)
  @drag = Drag { pointer: event.id, handle, pressed, start, before }
  choice.choose(handle, focus: :moves_without_scrolling)
}

// The event has to be the whole picture's, since its width gives the scale.
pub fn follow(event: PointerEvent) {
  held = @drag else return
  if event.id != held.pointer { return }
  scale = F64(street_width) / event.width
  pulled = Point {
    x: ((event.client_x - held.pressed.0) * scale).round().to_int_clamped(),
    y: -((event.client_y - held.pressed.1) * scale).round().to_int_clamped(),
  }

  match held.handle {
    :corner(corner) => history.show_unsaved(
      game.work.with_frame(
        bending.moved(game.design.frame, corner, held.start.plus(pulled), game.span)
      )
    )
    :piece(grip) => {
      :workshop(before) = held.before.place else panic("only the workshop has pieces")
      by = if held.start.y == 0 and pulled.y < least_lift {
        Point { ..pulled, y: 0 }
      } else {
        pulled
      }

      work = game.work.with_layout(arranging.moved(before.layout, grip, by, game.design.frame))
      if work != game.work { history.show_unsaved(work) }
    }
  }
}

// Without this, an unsteady hand would put a balcony under whoever it drags along the pavement.
const least_lift = 250

pub fn is_holding(event: PointerEvent) -> Bool { @drag?.pointer == event.id }

// Ends a drag, if there is one, and keeps what it did.
pub fn let_go(is_quiet: Bool = false) {
  held = @drag.take() else return
  if held.before != game.work { history.save_shown_as_step(held.before, is_quiet: is_quiet) }
}

pub fn cancel_drag() {
  held = @drag.take() else return
  if held.before != game.work { history.show_unsaved(held.before) }
}

// How far one press of an arrow moves a corner, in millimeters.
const corner_step = 80

// Moves the chosen corner by so many steps.
pub fn nudge_corner(right: Int, up: Int) {
  corner = choice.corner else return
  from = game.corner_at(corner)
  target = Point { x: from.x + right * corner_step, y: from.y + up * corner_step }
  change_to(game.work.with_frame(bending.moved(game.design.frame, corner, target, game.span)))
}

// How far one press of an arrow moves a piece, in millimeters.
const piece_step = 100

// Moves the chosen piece by so many steps.
pub fn nudge_piece(right: Int, up: Int) {
  grip = choice.grip else return
  by = Point { x: right * piece_step, y: up * piece_step }
  change_to(
    game.work.with_layout(arranging.moved(game.work.plan().layout, grip, by, game.design.frame))
  )
}

pub fn add_corner() {
  segment = bending.segment_to_split(game.design.frame, game.span) else return
  longer = bending.split(game.design.frame, segment, game.span) else panic("that segment has room")
  change_to(game.work.with_frame(longer))
  choice.choose(:corner(segment), focus: :moves_from_a_handle)
}

pub fn remove_corner() {
  shape = copy game.design.frame
  corner = choice.corner else return toasts.show("Choose a corner first, by pressing it.")
  if bending.without(shape, corner) is some(simpler) {
    change_to(game.work.with_frame(simpler))
  } else if shape.segment_count() == frame.fewest_segments {
    toasts.show("A frame needs at least one corner.")
  } else {
    toasts.show("That corner's neighbors are too far apart, or too close, for one segment to join.")
  }
}

pub fn even_up() {
  even = bending.evened(game.design.frame, game.span) catch snag {
    return toasts.show(excuse(snag))
  }

  change_to(game.work.with_frame(even))
}

table excuse(snag: Snag) -> Str {
  :no_frame     => "Evening up would make a segment in the middle too long, or too short."
  :out_of_reach => "Evening up would put a corner at the picture's edge, or past it."
}

pub fn set_unfoldings(unfoldings: Unfoldings) {
  change_to(game.work.with_design(Design { ..game.design, unfoldings }))
}

pub fn start_over() { change_to(game.work.with_design(puzzle.first_design)) }

pub fn rename(typed: Str) {
  name = Name.of(typed)
    else return toasts.show("A name needs 1 to {longest_name} characters.", kind: :error)

  change_to(game.work.with_plan(Plan { ..game.work.plan(), name }))
}

pub fn set_wind(wind: Wind) {
  change_to(game.work.with_layout(game.work.plan().layout.with_wind(wind)))
}

pub fn add_piece(piece: Piece) {
  more = arranging.with_piece(game.work.plan().layout, piece) else return
  change_to(game.work.with_layout(more))
  choice.choose(:piece(Grip { piece: more.pieces.size - 1 }), focus: :moves)
}

pub fn remove_piece() {
  grip = choice.grip else return
  if arranging.without(game.work.plan().layout, grip.piece) is some(fewer) {
    change_to(game.work.with_layout(fewer))
  } else if grip.piece == 0 {
    toasts.show("The first umbrella has the handles, so it stays.")
  } else {
    toasts.show("A street needs at least one person.")
  }
}

pub fn step_back() {
  // A drag that this ends is undone at once, so there's nothing to say about it.
  let_go(is_quiet: true)
  history.step_back()
}

pub fn step_forward() {
  let_go()
  history.step_forward()
}
