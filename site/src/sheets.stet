// Which dialog is open, if any. The rain waits while one is.

pub type Sheet = help | picker | editor | offer | clash

pub var current: Sheet? = none

pub fn open(sheet: Sheet) { @current = sheet }
pub fn close() { @current = none }
