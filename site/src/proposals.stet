// When a link's or an edit's blankets replace the round on the lawn. An unfinished round is never
// replaced unless the player agrees.
//
// The two differ because a link's blankets are in the address, and an edit's are nowhere else.
// - With no round in the way, a link's is only a preview, while an edit's is saved as any round is.
// - A reload asks a link's question again, until it's settled. It forgets an edit's.
// - A link's question goes with its link, and an edit's only with its picnic (sheets.stet).
import ./address
import ./game
import ./preview
import ./rules/proposal { Proposal, Source }
import ./saving
import ./sheets

pub fn propose(proposal: Proposal) {
  // The round in the way may be another tab's, which this one hasn't heard of.
  _ = saving.catch_up()

  if not saving.is_unfinished {
    match proposal.source {
      :link => preview.show(proposal.opening)
      :list_edit => game.set_out(proposal.opening)
    }
  } else if proposal.opening.blankets == game.laid {
    settle(proposal.source)
  } else {
    sheets.open(:clash(proposal))
  }
}

// These blankets were chosen, and not just looked at, so even a link's aren't a preview.
pub fn accept(proposal: Proposal) {
  game.set_out(proposal.opening)
  sheets.close()
  settle(proposal.source)
}

pub fn decline(proposal: Proposal) {
  sheets.close()
  settle(proposal.source)
}

// Leaves nothing for a reload or Back to propose again.
fn settle(source: Source) {
  if source == :link { address.drop_blankets() }
}
