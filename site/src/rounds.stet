// Each picnic's unfinished round, in the browser's storage. Each has a key of its own, so that one
// that's damaged, or one that another tab is saving, can't spoil the rest. saving.stet says
// when one is kept.
import json { Json }
import storage
import ./address
import ./rules/choice { Choice }
import ./rules/game_state { GameState }
import ./rules/kept
import ./rules/picnic { Picnic }

pub const prefix = "picnic-round/"

// The rounds' keys, with the most recently played first. The device's date isn't used, since it can
// be set back.
data Order { keys: List<Text> = [] }
Order is Json

live order = storage.slot("picnic-round-order", Order {}, shows_notice: false)

// What was stored for the picnic on the lawn when this tab last looked. Anything else that's there
// now was put there by another tab.
pub var last_seen = find(address.choice)

fn key_for(choice: Choice) -> Text { prefix + choice.fragment() }

fn find(choice: Choice) -> Text? { Storage.get(:local, key_for(choice)) }

pub fn look_at(choice: Choice) { @last_seen = find(choice) }

// The round that was last seen, or else a fresh one.
pub fn resumed(picnic: Picnic) -> GameState {
  if @last_seen is some(text) and kept.read(text, picnic) is some(state) { return state }
  GameState.fresh(picnic)
}

pub fn has_news(choice: Choice) -> Bool { find(choice) != @last_seen }

pub fn has_news_of_help(choice: Choice, picnic: Picnic) -> Bool {
  latest = find(choice) else return false
  latest != @last_seen and kept.read(latest, picnic) is some(state) and state.round.is_helped
}

// Keeps a round, or with none, drops it. If there's no room, the copy that was there is dropped
// too, since coming back to that could move a blanket, refund a Peek or bring back dry weather.
pub fn keep(choice: Choice, round: Str?) {
  key = key_for(choice)
  if round is not none and Storage.set(:local, key, round) { note_played(key) } else { drop(key) }
  look_at(choice)
}

fn drop(key: Str) { _ = Storage.set(:local, key, none) }

fn note_played(key: Str) {
  stored = Storage.keys(:local).filter(other => other.starts_with(prefix))
  keys = kept.most_recent(key, stored, @order.value.keys)
  for other in stored {
    if not keys.has(other) { drop(other) }
  }

  if keys != @order.value.keys { @order.set(Order { keys }) }
}
