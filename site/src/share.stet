// "Copy link", which sends a friend a surprise or a typed picnic with its blankets.
import browser
import icons { Icon }
import widgets/toasts
import ./copier { Copier }
import ./game
import ./rules/link

// The link shows here and not in a dialog, since copying mustn't stop the clock.
pub view ShareButton() {
  var page = Text(window.location.href.cut('#').0)
  var is_refused = false
  live address = "{@page}#{link.fragment_for(game.choice, game.laid, game.round.is_helped)}"

  action copy_link() {
    skip if running

    is_copied = await Copier.write(@address) is :copied
    @is_refused = not is_copied
    if is_copied {
      toasts.show(
        "Copied. The link opens this picnic, with its guests' names and your blankets.",
        kind: :success,
      )
    } else {
      await next_draw()
      Window.focus("link")
    }
  }

  <button class="small" on.click={copy_link()}><Icon name={icons.link}/>"Copy link"</button>
  if @is_refused {
    <label>
      "This browser wouldn't copy the link, so copy it from here."
      // The shortcuts don't spare a field that's read-only, and selecting mustn't stretch a
      // blanket.
      <textarea
        id="link"
        readonly
        rows="4"
        value={@address}
        on.focus={select_all()}
        on.keydown={event.stop_propagation()}
      ></textarea>
    </label>
  }
}

fn select_all() {
  document.get_element_by_id("link")?.as<HTMLTextAreaElement>()?.select()
}
