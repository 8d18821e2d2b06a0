// How a picnic's play stands at one moment: where its blankets were put down, and its round.
import json { Json }
import ./picnic { Layout, Picnic }
import ./round { Round }

pub data GameState { blankets: Layout, round: Round }
pub GameState is Json { is_saved = true }

// A picnic before anything has been done to it.
pub fn GameState.fresh(picnic: Picnic) -> GameState {
  GameState { blankets: picnic.start, round: Round(picnic.seconds) }
}
