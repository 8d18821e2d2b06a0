// The ways to come to a picnic: choosing it, laying out its list, and following the address.
import ./address
import ./game
import ./preview
import ./proposals
import ./rules/choice { Choice }
import ./rules/game_state { GameState }
import ./rules/guest_list { GuestList }
import ./rules/proposal { Proposal }
import ./rules/round { Round }

// Choosing the picnic that's on the lawn leaves it as it is, unless it has been won.
pub fn play(wanted: Choice) {
  if wanted == game.choice and game.round.phase is :done(_) { game.start_over() }
  if wanted != game.choice or not preview.is_showing { address.go_to(wanted) }
}

// Editing your own picnic shouldn't undo your work, though it does begin a new round. Any help
// goes along with the blankets.
pub fn lay_out(list: GuestList) {
  if game.choice is :own(earlier) and list.is_edit_of(earlier) {
    (blankets, is_helped) = (list.carry_over(earlier, game.laid), game.round.is_helped)
    preview.forget()
    game.open(:own(list))
    opening = GameState { blankets, round: Round(game.picnic.seconds, is_helped: is_helped) }
    proposals.propose(Proposal { source: :list_edit, opening })
  }

  play(:own(list))
}

task follow_the_address {
  restart on address.link

  if address.choice != game.choice {
    game.open(address.choice)
  } else if preview.is_showing {
    game.start_over()  // The link that it came from has gone.
  }

  preview.forget()
  if @link_opening is some(opening) { proposals.propose(Proposal { source: :link, opening }) }
}

// The round that the address would begin, if it has blankets that can be used here.
live link_opening = if address.choice == game.choice {
  address.link.opening(game.picnic)
} else {
  none
}

pub live is_link_spoiled =
  address.choice == game.choice and address.link.blankets is not none and @link_opening is none
