// The most stars that each level has earned, which are saved in the browser.
import json { Json }
import storage
import ./rules/choice { Level }
import ./rules/levels
import ./rules/round { Stars }

data Saved { best: Map<Int, Stars> = Map() }
Saved is Json

live store = storage.slot("picnic-stars", Saved {})

pub fn stars_for(level: Level) -> Int { @store.value.best.get(level) else 0 }

pub fn first_level_to_win() -> Level {
  for number in 1..=levels.count {
    if stars_for(number) == 0 { return number }
  }

  1
}

pub fn record(level: Level, stars: Stars) {
  @store.change(saved => saved.best[level] = max(stars, saved.best.get(level) else stars))
}
