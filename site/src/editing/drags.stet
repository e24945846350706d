// Dragging a corner, a plus or a piece. A drag is only shown until it's let go, and then all of it
// is saved as one step for Undo.
import ../game
import ../rules/arranging { Grip }
import ../rules/bending
import ../rules/geometry { Point, street_width }
import ../rules/place { Work }
import ./choice { Handle }
import ./history

// `pressed` is where the pointer went down, in the window, and `start` is where the handle was
// then.
data Drag { pointer: Int, handle: Handle, pressed: (F64, F64), start: Point, before: Work }

var current: Drag? = none

pub live is_under_way = @current is not none

pub fn is_holding(event: PointerEvent) -> Bool { @current?.pointer == event.id }

fn can_grab(event: PointerEvent) -> Bool { event.button == 0 and @current is none }

pub fn grab_corner(index: Int, event: PointerEvent) {
  if can_grab(event) { hold_corner(index, event, game.work) }
}

// Splits a segment, and picks up the new corner.
pub fn grab_plus(segment: Int, event: PointerEvent) {
  if not can_grab(event) { return }
  before = copy game.work
  longer = bending.split(before.design.frame, segment, game.span) else return
  history.show_unsaved(before.with_frame(longer))
  hold_corner(segment, event, before)
}

// A verdict stands until the piece moves.
pub fn grab_piece(grip: Grip, event: PointerEvent) {
  if not can_grab(event) { return }
  hold(:piece(grip), arranging.position_in(game.work.plan().layout, grip), event, game.work)
}

fn hold_corner(index: Int, event: PointerEvent, before: Work) {
  hold(:corner(index), game.corner_at(index), event, before)
  game.call_off_shower()
}

fn hold(handle: Handle, start: Point, event: PointerEvent, before: Work) {
  pressed = (event.client_x, event.client_y)
  @current = Drag { pointer: event.id, handle, pressed, start, before }
  choice.choose(handle, focus: :moves_without_scrolling)
}

// Without this, an unsteady hand would put a balcony under whoever it drags along the pavement.
const least_lift = 250

// The event has to be the whole picture's, since its width gives the scale.
pub fn follow(event: PointerEvent) {
  held = @current else return
  if event.id != held.pointer { return }
  scale = F64(street_width) / event.width
  pulled = Point {
    x: ((event.client_x - held.pressed.0) * scale).round().to_int_clamped(),
    y: -((event.client_y - held.pressed.1) * scale).round().to_int_clamped(),
  }

  match held.handle {
    :corner(index) => {
      bent = bending.moved(game.design.frame, index, held.start.plus(pulled), game.span)
      history.show_unsaved(game.work.with_frame(bent))
    }
    :piece(grip) => {
      stays_down = held.start.y == 0 and pulled.y < least_lift
      by = if stays_down { Point { ..pulled, y: 0 } } else { pulled }
      layout = arranging.moved(held.before.plan().layout, grip, by, game.design.frame)
      work = game.work.with_layout(layout)
      if work != game.work { history.show_unsaved(work) }
    }
  }
}

// Ends a drag, if there is one, and keeps what it did.
pub fn let_go(is_quiet: Bool = false) {
  held = @current.take() else return
  if held.before != game.work { history.save_shown_as_step(held.before, is_quiet: is_quiet) }
}

// Ends a drag, if there is one, and puts back what it moved.
pub fn cancel() {
  held = @current.take() else return
  if held.before != game.work { history.show_unsaved(held.before) }
}
