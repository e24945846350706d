// The two ways that the canopy moves: a ripple after each change, and the opening before a shower.
// They only affect what's drawn.
import ./game
import ./layers { Layer, Motion, Shape, picture_of, resting_shapes, rippled }

// These are in milliseconds.
const ripple_lag = 60.0
const unfolding_time = 380.0

live resting = resting_shapes(game.design, game.umbrellas)
var trailing: List<Shape> = []

// How many layers have sprung out, while the umbrella is opening.
var progress: F64? = none

pub live picture: List<Layer> = picture_of(game.design, game.street.spans, motion: Motion {
  trailing: @trailing,
  progress: @progress,
})

fn prefers_stillness() -> Bool { Window.matches_media("(prefers-reduced-motion: reduce)") }

task ripple {
  run while @trailing != @resting

  var last_frame = await Window.next_frame()
  loop {
    now = await Window.next_frame()
    fraction = if prefers_stillness() { 1.0 } else { 1.0 - ((last_frame - now) / ripple_lag).exp() }
    @trailing = rippled(@trailing, @resting, fraction)
    last_frame = now
  }
}

pub fn play_opening() {
  if prefers_stillness() { return }
  @progress = 0.0
  on_exit(() => @progress = none)
  start = await Window.next_frame()
  while (@progress else 0.0) < F64(@resting.size) {
    now = await Window.next_frame()
    @progress = (now - start) / unfolding_time
  }
}
