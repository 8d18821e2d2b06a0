// A new round that a link or an edit brings to a picnic, which may have an unfinished one already.
import ./game_state { GameState }

pub type Source = link | list_edit

pub data Proposal { source: Source, opening: GameState }
