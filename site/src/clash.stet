// The question that comes when a link has blankets for a picnic whose round is unfinished.
import widgets/dialog
import ./game

pub view Clash() {
  <dialog.Dialog
    aria-label="Use the link's blankets?"
    aria-describedby="loss"
    on.close={game.put_link_away()}
  >
    <h2>"Use the link's blankets?"</h2>
    <p id="loss">
      "You have an unfinished round of this picnic. The link's blankets would begin a new round in "
      "its place, and that can't be undone."
    </p>
    <footer>
      <button autofocus on.click={game.put_link_away()}>"Keep my round"</button>
      <button class="primary" on.click={game.use_link()}>"Use the link's"</button>
    </footer>
  </dialog.Dialog>
}
