// The questions that come when a link or an edit has blankets for a picnic whose round is
// unfinished.
import widgets/dialog
import ./game
import ./rules/game_state { GameState }
import ./sheets

pub view LinkClash() {
  <Clash
    source="link"
    accept="Use the link's"
    on.keep={game.put_link_away()}
    on.accept={game.use_link()}
  />
}

pub view EditClash(edited: GameState) {
  <Clash
    source="other list"
    accept="Use the other list's blankets"
    on.keep={sheets.close()}
    on.accept={game.use_edit(edited)}
  />
}

view Clash(source: Str, accept: Str, on.keep, on.accept) {
  question = "Use the {source}'s blankets?"

  <dialog.Dialog aria-label={question} aria-describedby="loss" on.close={on.keep()}>
    <h2>{question}</h2>
    <p id="loss">
      "You have an unfinished round of this picnic. The {source}'s blankets would begin a new round "
      "in its place, and that can't be undone."
    </p>
    <footer>
      <button autofocus on.click={on.keep()}>"Keep my round"</button>
      <button class="primary" on.click={on.accept()}>{accept}</button>
    </footer>
  </dialog.Dialog>
}
