// The buttons that change the shape of the blanket in hand.
import ./game
import ./rules/blanket { Shape }

pub view ShapePicker() {
  live shape = game.selected.map(club => game.layout[club].shape)

  <div class="segmented" role="group" aria-label="Shape of the blanket">
    for option in Shape.all {
      <button
        class="icon"
        aria-label={option.label}
        data-tip={option.label}
        aria-pressed={@shape == option}
        disabled={@shape is none}
        on.click={game.nudge(:reshape(option))}
      >
        <svg viewBox="0 0 20 20" aria-hidden="true">
          <path d={sketch(option)}/>
        </svg>
      </button>
    }
  </div>
}

table sketch(shape: Shape) -> Str {
  :rectangle => "M2 4h16v12H2z"
  :oval      => "M1 10a9 6.5 0 0 0 18 0a9 6.5 0 0 0-18 0"
  :triangle  => "M10 3l8 14H2z"
  :hexagon   => "M6 3h8l4.5 7L14 17H6l-4.5-7z"
  :half_moon => "M1.5 15a8.5 10 0 0 1 17 0z"
}
