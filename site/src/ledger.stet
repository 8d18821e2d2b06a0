// A line for each set of clubs, which says who belongs to it and whether they have room.
import icons { Icon }
import ./game
import ./rules/clubs { Club, Clubs }
import ./rules/survey { Patch, Verdict }

// The set of clubs that the pointer is resting on. The picture lights up its region and its guests.
var pointed_at: Clubs? = none

pub live spotlight =
  game.survey.patches.first_where(patch => @pointed_at == patch.clubs).map(it => it.clubs)

pub view Ledger() {
  // What still needs doing comes first, since a long list runs off the screen.
  live patches = game.survey.patches.sorted_by(patch => patch.verdict == :roomy)

  <ul class="ledger" aria-label="Who sits where">
    for patch in @patches key patch.clubs {
      <li
        class="is-{patch.verdict.name}"
        on.pointerenter={@pointed_at = patch.clubs}
        on.pointerleave={@pointed_at = none}
      >
        <Dots clubs={patch.clubs}/>
        <span class="who">
          <b>{game.picnic.describe(patch.clubs)}</b>
          <small>{roll_call(patch)}</small>
        </span>
        <span class="verdict">
          if patch.verdict == :roomy { <Icon name={icons.check}/> }
          {label_for(patch.verdict)}
        </span>
      </li>
    }
  </ul>
}

// Every club has a place in the row, so the dots can be read without their colors.
view Dots(clubs: Clubs) {
  <span class="dots" aria-hidden="true">
    for club in 0..game.picnic.club_names.size {
      <i class="club-{club}" class.member={clubs.has(Club(club))}></i>
    }
  </span>
}

table label_for(verdict: Verdict) -> Str {
  :roomy   => "Roomy"
  :crowded => "Crowded"
  :missing => "No patch"
  :nobodys => "Nobody's"
}

fn roll_call(patch: Patch) -> Text {
  var seated = List<Text>(), waiting = List<Text>()
  for number, guest in game.picnic.guests {
    if guest.clubs != patch.clubs { continue }
    edit names = if game.survey.seating.seats[number] is none { waiting } else { seated }
    names.push(guest.name)
  }

  match (seated.is_empty(), waiting.is_empty()) {
    (true, true) => "No guest belongs here"
    (false, true) => seated.join(", ")
    (true, false) => "Waiting: {waiting.join(", ")}"
    (false, false) => "{seated.join(", ")}. Waiting: {waiting.join(", ")}"
  }
}
