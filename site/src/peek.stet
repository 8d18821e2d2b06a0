// Peek, which shows the best layout for a moment, and costs time.
import ./finder
import ./game

const length = 6s
pub const cost_seconds = 15

// A peek is never allowed to bring the rain itself.
pub live is_available = finder.best_layout is not none
  and game.round.is_open()
  and not show.running
  and (game.round.is_raining() or game.round.left_ms > cost_seconds * 1000)

pub live ghost = if show.running and game.round.is_open() { finder.best_layout } else { none }

pub action show() {
  skip if running

  game.start_clock()
  game.pass(1s * cost_seconds)
  await sleep(length)
}

task end_with_the_round {
  restart on game.round_number

  show.stop()
}
