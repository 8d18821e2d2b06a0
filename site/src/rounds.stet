// Each picnic's unfinished round, in the browser's storage. Each has a key of its own, so that one
// that's damaged, or one that another tab is saving, can't spoil the rest.
import json { Json }
import storage
import ./rules/choice { Choice }
import ./rules/kept

pub const prefix = "picnic-round/"

// The rounds' keys, with the most recently played first. The device's date isn't used, since it can
// be set back.
data Order { keys: List<Text> = [] }
Order is Json

live order = storage.slot("picnic-round-order", Order {}, shows_notice: false)

fn key_for(choice: Choice) -> Text { prefix + choice.fragment() }

pub fn find(choice: Choice) -> Text? { Storage.get(:local, key_for(choice)) }

// Keeps a round, or with none, drops it. If there's no room, the copy that was there is dropped
// too, since coming back to that could move a blanket, refund a Peek or bring back dry weather.
pub fn keep(choice: Choice, round: Str?) {
  key = key_for(choice)
  if round is not none and Storage.set(:local, key, round) { note_played(key) } else { drop(key) }
}

fn drop(key: Str) { _ = Storage.set(:local, key, none) }

fn note_played(key: Str) {
  stored = Storage.keys(:local).filter(other => other.starts_with(prefix))
  keys = kept.most_recent(key, stored, @order.value.keys)
  for other in stored {
    if not keys.has(other) { drop(other) }
  }

  if keys != @order.value.keys { @order.set(Order { keys }) }
}
