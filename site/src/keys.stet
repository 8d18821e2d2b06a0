// The keyboard. One list of commands feeds both the keys and the instructions.
import widgets/shortcuts { Command }
import ./game
import ./helping
import ./rules/clubs { Club }
import ./rules/grip { Nudge }
import ./rules/vector { Vector }

pub type Key = pick(Club) | nudge(Nudge) | let_go | lay_one | undo | redo

const step = 8.0
const turn = 3.0

const nudges: List<Command<Key>> = [
  Command { id: :nudge(:slide(Vector { x: -step })), label: "Slide left", keys: "left" },
  Command { id: :nudge(:slide(Vector { x: step })), label: "Slide right", keys: "right" },
  Command { id: :nudge(:slide(Vector { y: -step })), label: "Slide up", keys: "up" },
  Command { id: :nudge(:slide(Vector { y: step })), label: "Slide down", keys: "down" },
  Command { id: :nudge(:grow(Vector { x: 2.0 * step })), label: "Wider", keys: "shift+right" },
  Command { id: :nudge(:grow(Vector { x: -2.0 * step })), label: "Narrower", keys: "shift+left" },
  Command { id: :nudge(:grow(Vector { y: 2.0 * step })), label: "Taller", keys: "shift+up" },
  Command { id: :nudge(:grow(Vector { y: -2.0 * step })), label: "Shorter", keys: "shift+down" },
  Command { id: :nudge(:turn(-turn)), label: "Turn left", keys: "q" },
  Command { id: :nudge(:turn(turn)), label: "Turn right", keys: "e" },
]

const others: List<Command<Key>> = [
  Command { id: :let_go, label: "Let go", keys: "escape" },
  Command { id: :lay_one, label: "Lay one for me", keys: "l" },
  Command { id: :undo, label: "Undo", keys: "mod+z" },
  Command { id: :redo, label: "Redo", keys: "mod+shift+z" },
]

var listener = shortcuts.Listener()

live picks = List.filled_by(game.picnic.club_names.size, club => Command {
  id: Key.pick(Club(club)),
  label: "Pick up {game.picnic.club_names[club]}",
  keys: shortcuts.Keys("{club + 1}"),
})

pub live all = @picks + nudges + others

pub fn press(event: KeyEvent) {
  // With no blanket in hand, the arrows are left to scroll the page.
  available = if game.selected is none { @picks + others } else { @all }
  match @listener.press(event, available) else return {
    :pick(club) => game.select(club)
    :nudge(nudge) => game.nudge(nudge, is_repeat: event.repeat)
    :let_go => game.let_go()
    :lay_one => if not event.repeat { helping.request() }
    :undo => game.undo()
    :redo => game.redo()
  }
}
