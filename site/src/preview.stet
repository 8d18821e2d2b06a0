// A link's round, from when it's set out until it's played. So far it has only been looked at, so
// it isn't saved, and the address still has its blankets.
import ./address
import ./game
import ./rules/game_state { GameState }

var opening: GameState? = none

pub live is_showing = @opening == game.state

pub fn show(opening: GameState) {
  game.set_out(opening)
  @opening = opening
}

// This is for when the address is moving on anyway, and so has to be left alone.
pub fn forget() { @opening = none }

// Once there has been play, a reload or Back has to find the round, and not the link's blankets.
task end_when_played {
  run while @opening is not none and not @is_showing

  forget()
  address.drop_blankets()
}
