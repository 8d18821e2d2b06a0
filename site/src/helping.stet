// "Lay one for me", and the question that comes before a round's first help.
import widgets/dialog
import ./finder
import ./game
import ./rules/blanket { Blanket }
import ./rules/clubs { Club }
import ./rules/picnic { next_to_lay }
import ./sheets

// The club whose blanket would be laid, and how.
live next_move: (Club, Blanket)? = if game.round.is_open()
    and not game.is_dragging
    and finder.best_layout is some(target)
    and next_to_lay(game.laid, target, game.selected) is some(club) {
  (club, target[club])
} else {
  none
}

pub live is_available = @next_move is not none

// The first help in a round costs stars, so it's asked about first.
pub fn request() {
  if game.round.is_helped { lay_next() } else if @is_available { sheets.open(:lay_one) }
}

fn lay_next() {
  (club, blanket) = @next_move else return
  game.lay_as_help(club, blanket)
}

// The focus goes back to where it was, and if that's a name tag, it picks up that tag's blanket.
action close() {
  restart if running

  in_hand = game.selected
  sheets.close()
  await next_draw()
  game.select(in_hand)
}

pub view LayOneQuestion() {
  fn agree() {
    lay_next()
    close()
  }

  <dialog.Dialog
    aria-label="Have a blanket laid for you?"
    aria-describedby="price"
    on.close={close()}
  >
    <h2>"Have a blanket laid for you?"</h2>
    <p id="price">
      "A helped round earns just one star, even if you undo the help. It costs no time, and any "
      "stars that you've already saved are safe."
    </p>
    <footer>
      <button autofocus on.click={close()}>"Cancel"</button>
      <button class="primary" on.click={agree()}>"Yes, lay one"</button>
    </footer>
  </dialog.Dialog>
}
