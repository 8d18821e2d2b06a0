// Which dialog is open, if any. The rain waits while one is.
import ./address
import ./game
import ./rules/choice { Choice }
import ./rules/link { Link }
import ./rules/proposal { Proposal }

// The last two are questions.
pub type Sheet = instructions | picker | editor | lay_one | clash(Proposal)

// What a question can be about.
data Subjects { round_number: Int, choice: Choice, link: Link }

live subjects = Subjects {
  round_number: game.round_number,
  choice: game.choice,
  link: address.link,
}

pub var current: Sheet? = none
var subjects_at_opening: Subjects? = none

pub fn open(sheet: Sheet) { (@current, @subjects_at_opening) = (sheet, @subjects) }
pub fn close() { @current = none }

// A question goes when what it's about does. The other dialogs stay, whatever happens behind them.
fn is_stale(sheet: Sheet, then: Subjects, now: Subjects) -> Bool {
  match sheet {
    :instructions | :picker | :editor => false
    :lay_one => now.round_number != then.round_number
    :clash(Proposal { source: :link, .. }) => now.link != then.link
    :clash(Proposal { source: :list_edit, .. }) => now.choice != then.choice
  }
}

task close_when_stale {
  run while @current is some(sheet)
    and @subjects_at_opening is some(then)
    and is_stale(sheet, then, @subjects)

  close()
}
