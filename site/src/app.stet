// A puzzle in which the player overlaps picnic blankets, so that each guest can sit on just the
// blankets of their own clubs.
import site
import ./board { Board }
import ./game
import ./ledger { Ledger }

const config = site.Config { base: "./" }

view Page() {
  <main>
    <header>
      <h1>"Blankets at the Picnic"</h1>
      <h2>{game.picnic.title}</h2>
      <p class="story">{game.picnic.story}</p>
    </header>
    <section class="play" aria-label="The picnic">
      <div class="frame"><Board/></div>
    </section>
    <section class="notes" aria-label="Notes"><Ledger/></section>
  </main>
}
