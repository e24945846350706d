// Starts and times the opening and the shower. Each task stops if the shower is called off.
import ./editing/drags
import ./game
import ./motion

pub live phase = game.round.phase
pub live is_under_way = game.round.is_under_way()
pub live outcome = game.round.outcome()
pub live is_won = game.round.win() is not none

pub fn open_umbrella() {
  drags.let_go()
  game.open_umbrella()
}

task open_up {
  run while @phase == :opening

  await motion.play_opening()
  game.start_rain()
}

task let_it_rain {
  run while @phase == :raining

  await sleep(1300ms)
  game.finish_shower()
}
