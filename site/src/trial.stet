// Opening the umbrella and putting it through a shower.
import ./game
import ./motion
import ./progress
import ./rules/verdict { Verdict }

pub type Phase = drafting | opening | raining | judged

pub var phase = Phase.drafting

pub live outcome: Verdict? = if @phase == :judged { game.forecast } else { none }
pub live is_won = @outcome?.is_won() == true

pub action run() {
  skip if running

  if game.is_refused { return }
  @phase = :opening
  await motion.play_opening()
  @phase = :raining
  await sleep(1300ms)
  @phase = :judged
  if @is_won { progress.save_win(game.number, game.design) }
}

// A shower only speaks for the design that it fell on, so any change has to call this.
pub fn call_off() {
  run.stop()
  motion.stop_opening()
  @phase = :drafting
}
