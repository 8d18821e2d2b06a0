// The bar above the lawn.
import icons { Icon }
import ./game
import ./helping
import ./peek
import ./rules/round { clock }

pub view Toolbar() {
  <div class="toolbar">
    <p class="count" role="status">
      <b>"{game.survey.seating.seated_count()} of {game.picnic.guests.size}"</b>" seated"
    </p>
    <Forecast/>
    <div class="tools">
      <button
        class="ghost worded"
        aria-label="Peek"
        data-tip="See one answer, for {peek.cost_seconds} seconds off the clock"
        disabled={not peek.is_available}
        on.click={peek.show()}
      >
        <Icon name={icons.eye}/><span>"Peek"</span>
      </button>
      <button
        class="ghost worded"
        aria-label="Lay one for me"
        data-tip="Have one blanket laid for you. A helped round earns one star"
        disabled={not helping.is_available}
        on.click={helping.request()}
      >
        <Icon name={icons.hand_helping}/><span>"Lay one for me"</span>
      </button>
      <Tool label="Undo" disabled={not game.can_undo} on.click={game.undo()}>
        <Icon name={icons.undo_2}/>
      </Tool>
      <Tool label="Redo" disabled={not game.can_redo} on.click={game.redo()}>
        <Icon name={icons.redo_2}/>
      </Tool>
      <Tool label="Start over" disabled={game.is_untouched} on.click={game.start_over()}>
        <Icon name={icons.refresh_ccw}/>
      </Tool>
    </div>
  </div>
}

view Tool(label: Str, children: view(), ...button) {
  <button class="ghost icon" aria-label={label} data-tip={label} ...>children()</button>
}

// A cloud drifts along a line toward the sun.
view Forecast() {
  live is_close = game.round.phase == :racing and game.round.left_ms <= 15_000

  <div class="forecast" class.close={@is_close}>
    <span class="track" aria-hidden="true">
      <span class="sun"><Icon name={icons.sun}/></span>
      <span class="cloud" style.left="{(100.0 * (1.0 - game.round.gloom())).round_to(1)}%">
        <Icon name={icons.cloud_rain}/>
      </span>
    </span>
    <span role="timer">
      if game.round.is_raining() { "Raining" } else { "Rain in {clock(game.round.left_ms)}" }
    </span>
  </div>
}
