// The dialog in which to type your own friends and their clubs.
import json { Json }
import storage
import widgets/dialog
import ./game
import ./navigation
import ./rules/clubs { Club, max_clubs }
import ./rules/guest_list { GuestList, Problem }
import ./rules/picnic { max_guests }

const example = """
  Me: Book club, Five-a-side
  Priya, Tom: Book club
  Sam: Book club, Five-a-side, Pub quiz
  Alex, Maya: Five-a-side
  Leo: Five-a-side, Pub quiz
  Ruth: Pub quiz
  Grandad:
  """

// The list is saved as it's typed, so closing the dialog loses nothing.
live draft = storage.slot("picnic-guest-list", Text(example))

// The lists that a button has taken out of the box, oldest first.
data Shelf { lists: List<Text> = [] }
Shelf is Json

live earlier = storage.slot("picnic-earlier-lists", Shelf {})

// The list that was in the box goes to the back of the line, so each comes round in turn.
fn swap_in(take wanted: Text) {
  replaced = copy @draft.value
  @earlier.change(shelf => {
    shelf.lists.retain(list => list != wanted and list != replaced)
    if not replaced.is_blank() and replaced != example { shelf.lists.push(replaced) }
  })

  @draft.set(wanted)
}

type Reading = fine(GuestList) | flawed(Problem)

fn reading_of(text: Str) -> Reading {
  :fine(guest_list.read(text) catch problem { return :flawed(problem) })
}

pub view Editor(on.close) {
  live reading = reading_of(@draft.value)

  fn submit() {
    :fine(list) = @reading else return
    on.close()
    navigation.lay_out(list)  // This may open a question in the editor's place.
  }

  <dialog.Dialog class="editor" aria-label="Your own clubs" on.close={on.close()}>
    <h2>"Your own clubs"</h2>
    <form on.submit={submit()}>
      <p id="list-format">
        "On each line, put a name or several, then a colon, then their clubs. "
        "There's room for {max_clubs} clubs and {max_guests} guests."
      </p>
      <textarea
        aria-label="Guest list"
        aria-describedby="list-format"
        spellcheck="false"
        autofocus
        value={@draft.value}
        on.input={@draft.set(value)}
      ></textarea>
      <div class="reading" role="status">
        match @reading {
          :fine(list) => <Summary list={list}/>
          :flawed(problem) => <p class="danger">
            if problem.line is some(line) { "Line {line}: " } {problem.message}
          </p>
        }
      </div>
      <div class="other-lists">
        if @earlier.value.lists.first() is some(list) {
          <button type="button" class="small" on.click={swap_in(list)}>
            "Bring back an earlier list"
          </button>
        }
        if game.choice is :own(list) and list.typed != @draft.value {
          <button type="button" class="small" on.click={swap_in(list.typed)}>
            "Use the list that's on the lawn"
          </button>
        }
      </div>
      <footer>
        <button type="button" on.click={on.close()}>"Close"</button>
        <button class="primary" disabled={@reading is :flawed(_)}>"Lay out the blankets"</button>
      </footer>
    </form>
  </dialog.Dialog>
}

// A misspelled club shows up here as a club of its own.
view Summary(list: GuestList) {
  <b>{list.guests.size.with_noun("guest", "guests")}</b>
  for club, name in list.club_names key club {
    <span class="club club-{club}">
      "{name} ({list.guests.count(guest => guest.clubs.has(Club(club)))})"
    </span>
  }
}
