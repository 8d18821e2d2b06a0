// The question that comes before a round's first help.
import widgets/dialog
import ./game
import ./sheets

// The focus goes back to where it was, and if that's a name tag, it picks up that tag's blanket.
action close() {
  restart if running

  in_hand = game.selected
  sheets.close()
  await next_draw()
  game.select(in_hand)
}

pub view Offer() {
  fn agree() {
    game.lay_one()
    close()
  }

  <dialog.Dialog
    aria-label="Have a blanket laid for you?"
    aria-describedby="price"
    on.close={close()}
  >
    <h2>"Have a blanket laid for you?"</h2>
    <p id="price">
      "A helped round earns just one star, even if you undo the help. It costs no time, and any "
      "stars that you've already saved are safe."
    </p>
    <footer>
      <button autofocus on.click={close()}>"Cancel"</button>
      <button class="primary" on.click={agree()}>"Yes, lay one"</button>
    </footer>
  </dialog.Dialog>
}
