// Which dialog is open, if any. The rain waits while one is.
import ./rules/game_state { GameState }

// An edit's question has the round that the edit would begin.
pub type Sheet = instructions | picker | editor | lay_one | link_clash | edit_clash(GameState)

pub var current: Sheet? = none

pub fn open(sheet: Sheet) { @current = sheet }
pub fn close() { @current = none }
