// The bar above the lawn.
import icons { Icon }
import ./game

pub view Toolbar() {
  <div class="toolbar">
    <p class="count" role="status">
      <b>"{game.survey.seating.seated_count()} of {game.picnic.guests.size}"</b>" seated"
    </p>
    <div class="tools">
      <button
        class="ghost icon"
        aria-label="Undo"
        data-tip="Undo"
        disabled={not game.can_undo}
        on.click={game.undo()}
      >
        <Icon name={icons.undo_2}/>
      </button>
      <button
        class="ghost icon"
        aria-label="Redo"
        data-tip="Redo"
        disabled={not game.can_redo}
        on.click={game.redo()}
      >
        <Icon name={icons.redo_2}/>
      </button>
    </div>
  </div>
}
