// The clock, which runs from a round's first move for as long as the player can see the lawn.
import ./game
import ./saving
import ./sheets
import ./stopwatch { Stopwatch }

const tick = 250ms
const longest_tick = 1s  // A longer silence means that the page was frozen, or the device asleep.

task bring_the_rain {
  run while game.round.phase == :racing and sheets.current is none

  // A new round has its own time, and another tab's save has the time so far counted already.
  restart on game.round_number, saving.times_caught_up

  // Timers come late on a busy device, so the time is measured and not counted in ticks.
  var last_ms = Stopwatch.ms()
  loop {
    await sleep(tick)

    // A tab that was frozen may not have heard of another's moves.
    if saving.catch_up() { return }

    now_ms = Stopwatch.ms()
    if Window.is_visible() {
      game.pass(min(Duration.from_ms(now_ms - last_ms), longest_tick))
    }

    last_ms = now_ms
  }
}
