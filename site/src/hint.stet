// Whether the player has asked for the hint.
import ./game

pub var is_on = false

pub fn toggle() {
  if game.scene.hint is none { return }
  @is_on = not @is_on

  // The hint is hidden during the opening and the rain.
  if @is_on and game.round.is_under_way() { game.call_off_shower() }
}

pub fn turn_off() { @is_on = false }
