// The question that comes when a link or an edit has blankets for a picnic whose round is
// unfinished.
import widgets/dialog
import ./proposals
import ./rules/proposal { Proposal, Source }

pub view Clash(proposal: Proposal) {
  (source, consent) = words_for(proposal.source)
  question = "Use the {source}'s blankets?"

  <dialog.Dialog
    aria-label={question}
    aria-describedby="loss"
    on.close={proposals.decline(proposal)}
  >
    <h2>{question}</h2>
    <p id="loss">
      "You have an unfinished round of this picnic. The {source}'s blankets would begin a new round "
      "in its place, and that can't be undone."
    </p>
    <footer>
      <button autofocus on.click={proposals.decline(proposal)}>"Keep my round"</button>
      <button class="primary" on.click={proposals.accept(proposal)}>{consent}</button>
    </footer>
  </dialog.Dialog>
}

// What to call the source, and the button that agrees.
table words_for(source: Source) -> (Str, Str) {
  :link      => ("link", "Use the link's")
  :list_edit => ("other list", "Use the other list's blankets")
}
