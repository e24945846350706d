// What the player has chosen, which the arrow keys and Delete act on, and how the focus follows it.
// Choosing isn't a change, so nothing here is saved or undone.
import browser
import page
import ../rules/arranging { Grip }

// Something in the picture that can be chosen and dragged.
pub type Handle = corner(index: Int) | piece(Grip)

// The id of the element that draws a handle, by which the focus finds it.
pub fn Handle.id(self) -> HtmlName {
  match self {
    :corner(index) => "corner-{index}"
    :piece(held) => "piece-{held.piece}-{held.part.name}"
  }
}

pub var chosen: Handle? = none

// At most one of these is ever set, and only the workshop has grips.
pub live corner = if @chosen is some(:corner(index)) { some(index) } else { none }
pub live grip = if @chosen is some(:piece(held)) { some(held) } else { none }

// What happens to the focus when a handle is chosen.
pub type Focus =
  | stays
  | moves
  // It leaves another handle, but stays on a button, which may be pressed again.
  | moves_from_a_handle
  // Otherwise a handle that's partly out of view would be scrolled from under the pointer.
  | moves_without_scrolling

pub fn choose(handle: Handle, focus: Focus = :stays) {
  @chosen = handle
  match focus {
    :stays => {}
    :moves => Window.focus(handle.id())
    :moves_from_a_handle => if page.exists("#stage :focus") { Window.focus(handle.id()) }
    :moves_without_scrolling => focus_without_scrolling(handle)
  }
}

pub fn clear() { @chosen = none }

action focus_without_scrolling(handle: Handle) {
  restart if running

  await next_draw()
  element = document.query_selector("#{handle.id()}") else return
  element.focus(prevent_scroll: true)
}
