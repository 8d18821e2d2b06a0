// The search for a typed picnic's answer, which runs on another thread while play goes on.
import worker
import ./game
import ./rules/answer { Answer }
import ./rules/picnic { Layout }
import ./rules/search { Search }

var found: Answer? = none

// An answer knows its picnic, so the last list's can't show for even a moment.
pub live answer = if @found?.picnic == game.picnic { @found } else { none }

// What Peek shows and "Lay one for me" lays. It's none only during the search.
pub live best_layout: Layout? = game.picnic.perfect_layout else @answer?.layout

task look_for_answer {
  run while game.picnic.perfect_layout is none and @answer is none
  restart on game.picnic

  var search = Search(game.picnic)
  while not search.is_over() { search = await next_stage(search) }

  @found = search.best
}

// If there's no worker to be had, the page does the stage itself, and rests between stages.
fn next_stage(search: Search) -> Search {
  if await worker.run(() => search.advanced()) is some(next) { return next }

  await sleep(50ms)
  search.advanced()
}
