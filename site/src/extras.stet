// What can be done with a picnic that isn't one of the levels.
import browser
import icons { Icon }
import widgets/toasts
import ./copier { Copier }
import ./game
import ./rules/blanket { Shape }
import ./rules/link

// The link shows here and not in a dialog, since copying mustn't stop the clock.
pub view ShareButton() {
  var page = Text(window.location.href.cut('#').0)
  var is_refused = false
  live address = "{@page}#{link.fragment_for(game.choice, game.laid, game.round.is_helped)}"

  action copy_link() {
    skip if running

    is_copied = await Copier.write(@address) is :copied
    @is_refused = not is_copied
    if is_copied {
      toasts.show(
        "Copied. The link opens this picnic, with its guests' names and your blankets.",
        kind: :success,
      )
    } else {
      await next_draw()
      Window.focus("link")
    }
  }

  <button class="small" on.click={copy_link()}><Icon name={icons.link}/>"Copy link"</button>
  if @is_refused {
    <label>
      "This browser wouldn't copy the link, so copy it from here."
      // The shortcuts don't spare a field that's read-only, and selecting mustn't stretch a
      // blanket.
      <textarea
        id="link"
        readonly
        rows="4"
        value={@address}
        on.focus={select_all()}
        on.keydown={event.stop_propagation()}
      ></textarea>
    </label>
  }
}

fn select_all() {
  document.get_element_by_id("link")?.as<HTMLTextAreaElement>()?.select()
}

pub view ShapePicker() {
  live shape = game.selected.map(club => game.layout[club].shape)

  <div class="segmented" role="group" aria-label="Shape of the blanket">
    for option in Shape.all {
      <button
        class="icon"
        aria-label={option.label}
        data-tip={option.label}
        aria-pressed={@shape == option}
        disabled={@shape is none}
        on.click={game.nudge(:reshape(option))}
      >
        <svg viewBox="0 0 20 20" aria-hidden="true">
          <path d={sketch(option)}/>
        </svg>
      </button>
    }
  </div>
}

table sketch(shape: Shape) -> Str {
  :rectangle => "M2 4h16v12H2z"
  :oval      => "M1 10a9 6.5 0 0 0 18 0a9 6.5 0 0 0-18 0"
  :triangle  => "M10 3l8 14H2z"
  :hexagon   => "M6 3h8l4.5 7L14 17H6l-4.5-7z"
  :half_moon => "M1.5 15a8.5 10 0 0 1 17 0z"
}
