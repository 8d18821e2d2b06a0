// Each picnic's unfinished round, in the browser's storage. Each has a key of its own, so that one
// that's damaged, or one that another tab is saving, can't spoil the rest.
import ./rules/choice { Choice }

const prefix = "picnic-round/"

fn key_for(choice: Choice) -> Text { prefix + choice.fragment() }

pub fn find(choice: Choice) -> Text? { Storage.get(:local, key_for(choice)) }

// Keeps a round, or with none, drops it. If there's no room, the copy that was there is dropped
// too, since coming back to that could move a blanket, refund a Peek or bring back dry weather.
pub fn keep(choice: Choice, round: Str?) {
  key = key_for(choice)
  if not Storage.set(:local, key, round) { _ = Storage.set(:local, key, none) }
}
