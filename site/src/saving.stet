// When the round on the lawn is saved, and when another tab's save takes its place.
import storage
import ./address
import ./game
import ./preview
import ./rounds
import ./rules/kept

// A picnic that was only looked at, or has been won, has no round to keep.
pub live is_unfinished =
  not (game.is_untouched or preview.is_showing or game.round.phase is :done(_))

live text_to_keep = if @is_unfinished { some(kept.text_of(game.state)) } else { none }

// Nothing else saves a round. It's saved at each change, and dropped once it isn't unfinished.
task keep_the_round {
  restart on game.choice, @text_to_keep

  if @text_to_keep == rounds.last_seen { return }
  if @is_unfinished { game.heed_missed_help() }
  rounds.keep(game.choice, @text_to_keep)
  if rounds.last_seen is not none { address.hold_for_reload() }
}

pub var times_caught_up = 0

live other_tabs = storage.watch(rounds.prefix, on.outside_change: _ = catch_up())

// A picnic has one round, however many tabs show it. Otherwise the clock of a tab that was left
// behind would save its old round over the new. Returns whether there was anything to take in.
pub fn catch_up() -> Bool {
  if not rounds.has_news(game.choice) { return false }

  rounds.look_at(game.choice)
  game.take_over(rounds.resumed(game.picnic))
  @times_caught_up += 1
  true
}
