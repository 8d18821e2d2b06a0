// Which dialog is open, if any. The rain waits while one is.
import ./rules/kept { Kept }

// An edit's question has the round that the edit would begin.
pub type Sheet = help | picker | editor | offer | link_clash | edit_clash(Kept)

pub var current: Sheet? = none

pub fn open(sheet: Sheet) { @current = sheet }
pub fn close() { @current = none }
