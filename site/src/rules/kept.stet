// An unfinished round, as the browser keeps it. What's stored may have been damaged, or written by
// another version of the page, so it's checked before it's played.
import json
import ./game_state { GameState }
import ./picnic { Picnic }
import ./round { Round }

const max_rounds = 20

pub fn text_of(state: GameState) -> Text { json.encode(state) }

// The round that was stored for a picnic, unless it can't be read or doesn't suit that picnic.
pub fn read(text: Str, picnic: Picnic) -> GameState? {
  // Nothing is mended on the way in, since that could move a blanket or the clock.
  claim result is none or identical(result, json.try_decode<GameState>(text))
  claim if result is some(state) {
    state.round.allowed_ms == picnic.seconds * 1000
      and state.round.phase is not :done(_)
      and state.blankets.size == picnic.start.size
  }

  state = try json.try_decode<GameState>(text)
  if suits(state, picnic) { state } else { none }
}

fn suits(state: GameState, picnic: Picnic) -> Bool {
  if state.round.allowed_ms != picnic.seconds * 1000 { return false }
  if not picnic.allows(state.blankets) { return false }

  match state.round.phase {
    :ready | :racing | :wet => true
    :rained_off => not picnic.survey(state.blankets).is_everyone_seated()
    :done(_) => false
  }
}

// The weather, any help, and the time left, which has each Peek taken off it, read back as they
// were written.
pub proof fn round_reads_back(round: Round) {
  claim json.try_decode<Round>(json.encode(round)) == round
}

// The keys of the rounds to keep, starting with the one that was just played. `order` is the last
// result, which may have been lost or damaged, so a round that it leaves out counts as the oldest.
pub fn most_recent(played: Str, stored: [Text], order: [Text]) -> List<Text> {
  claim result.size == min(1 + stored.count(key => key != played), 20)
  claim result[0] == played

  var keys = stored.filter(key => key != played).sorted_by(key => order.find(key) else order.size)
  keys.insert(0, played)
  keys.truncate(max_rounds)
  keys
}
