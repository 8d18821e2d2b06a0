// How to play, which the Help button opens. Elsewhere in the code, help is "Lay one for me".
import widgets/dialog
import widgets/shortcuts
import ./keys
import ./peek

pub view Instructions(on.close) {
  <dialog.Dialog class="instructions" aria-label="How to play" on.close={on.close()}>
    <h2 tabindex="-1" autofocus>"How to play"</h2>
    <p>
      "Each guest wears the colors of their clubs. They'll only sit where they're wholly on each of "
      "those blankets, wholly off all the others, and on nobody's lap. Until then they wait on the path."
    </p>
    <p>
      "Drag a blanket to move it. Then pull its white dots to stretch it, or its round arrow to turn it."
    </p>
    <ul class="legend">
      <li>
        <b class="crowded">"+2"</b>"This patch is crowded. Two of its guests are still waiting."
      </li>
      <li>
        <b class="nobodys">"?"</b>"This patch is nobody's. No guest is in exactly these clubs."
      </li>
    </ul>
    <p>
      "Seating everyone earns a star. There's another for leaving no patch that's nobody's, and a "
      "third for beating the rain. The clock starts at your first move, and stops while you read this."
    </p>
    <p>
      "If you're stuck, Peek shows one answer for a moment, and brings the rain {peek.cost_seconds} seconds closer."
    </p>
    <p>
      "“Lay one for me” puts a blanket where that answer has it: the one in your hand if it's out of "
      "place, or else the first that is. It costs no time, but a helped round earns just one star."
    </p>
    <p>
      "When you type in your own clubs, the page looks for a layout, and says how good its best one is. "
      "That becomes the answer. You may be able to do better."
    </p>
    <p>
      "On a surprise or your own picnic, “Copy link” gives you a link for a friend. It carries the picnic, "
      "its guests' names and your blankets as they lie. If you've had help, it carries that too, and its "
      "round earns one star. It doesn't carry your clock or your stars."
    </p>
    <details>
      <summary>"Playing with the keyboard"</summary>
      <shortcuts.Sheet commands={keys.all}/>
    </details>
    <footer><button class="primary" on.click={on.close()}>"Back to the lawn"</button></footer>
  </dialog.Dialog>
}
