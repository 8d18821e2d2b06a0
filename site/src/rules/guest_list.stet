// Reads a guest list that someone has typed, with lines such as "Ada, Jun: chess, choir".
import unicode
import ./blanket { Blanket, Shape }
import ./clubs { Club, Clubs, max_clubs }
import ./picnic { Guest, Layout, Picnic, max_guests, spread_out }

// A longer name wouldn't fit on a blanket's tag.
const max_name_length = 24

pub data Problem { line: Int?, message: Text }

pub type GuestList {
  pub readonly typed: Text,
  pub readonly club_names: List<Text> = [],
  pub readonly guests: List<Guest> = [],
}
  claim @club_names.size <= max_clubs and @guests.size <= max_guests

pub fn read(text: Str) -> GuestList {
  var list = GuestList { typed: text }
  for index, line in text.lines() {
    if looks_blank(line) { continue }
    list.add_line(with_plain_separators(line)) catch Refusal(refusal) {
      fail Problem { line: index + 1, message: refusal.message }
    }
  }

  if list.club_names.is_empty() {
    fail Problem { line: none, message: "Put at least one guest in a club." }
  }

  list
}

// Chinese, Japanese and Arabic keyboards type these in place of a comma or a colon.
fn with_plain_separators(line: Str) -> Text {
  line.replace("，", ",").replace("、", ",").replace("،", ",").replace("：", ":")
}

data Refusal { message: Text }

fn refuse(take message: Text) -> never { fail Refusal { message } }

fn GuestList.add_line(edit self, line: Str) {
  (before, some(after)) = line.cut(':') else refuse("Put a colon between the name and the clubs.")
  if after.has(':') {
    refuse("Use one colon, and start a new line for the next guest.")
  }

  names = names_in(before)
  if names.is_empty() { refuse("Put a name before the colon.") }

  var clubs = Clubs.empty()
  for name in names_in(after) { clubs = clubs.plus(@club_named(name)) }
  for name in names { @add_guest(Guest { name, clubs }) }
}

fn names_in(text: Str) -> List<Text> {
  var names = List<Text>()
  for part in text.split(',') {
    name = unicode.words(part).filter(word => not looks_blank(word)).join(" ")
    if name.char_count() > max_name_length {
      refuse("Keep each name to {max_name_length} letters.")
    }

    if not name.is_empty() { names.push(name) }
  }

  names
}

// Pasted text can hold marks that nobody sees. They stay in a name, since they can shape its
// letters, but they never tell two names apart.
fn visible_part(text: Str) -> Text {
  var visible = ""
  for char in text.chars {
    if not unicode.is_default_ignorable(char) { visible.push_char(char) }
  }

  visible
}

fn looks_blank(text: Str) -> Bool { unicode.trim(visible_part(text)).is_empty() }

fn is_same_name(a: Str, b: Str) -> Bool {
  unicode.name_key(visible_part(a)) == unicode.name_key(visible_part(b))
}

fn GuestList.find_club(self, name: Str) -> Club? {
  Club(try @club_names.find_where(known => is_same_name(known, name)))
}

fn GuestList.has_guest(self, name: Str) -> Bool {
  @guests.any(guest => is_same_name(guest.name, name))
}

// A club keeps the spelling that it was first given.
fn GuestList.club_named(edit self, name: Str) -> Club {
  if @find_club(name) is some(club) { return club }
  if @club_names.size == max_clubs {
    refuse("There are only {max_clubs} blankets, so there's none left for “{name}”.")
  }

  @club_names.push(name)
  Club(@club_names.size - 1)
}

// Someone who was listed twice would be seated twice, and neither time with all of their clubs.
fn GuestList.add_guest(edit self, take guest: Guest) {
  if @has_guest(guest.name) {
    refuse("{guest.name} is listed twice. Put all their clubs on one line, or add an initial.")
  }

  if @guests.size == max_guests { refuse("The lawn only has room for {max_guests} guests.") }
  @guests.push(guest)
}

pub fn GuestList.picnic(self) -> Picnic {
  mixes = Set.of(@guests.map(guest => guest.clubs)).size
  Picnic {
    title: "Your own picnic",
    story: "Pick up a blanket to change its shape.",
    club_names: @club_names,
    guests: @guests,
    seconds: 90 + 30 * mixes,
    start: spread_out(Shape.all[..@club_names.size]),
    may_change_shapes: true,
  }
}

// A list that shares no club and no guest with an earlier one is another picnic altogether.
pub fn GuestList.is_edit_of(self, earlier: GuestList) -> Bool {
  self != earlier
    and (@club_names.any(name => earlier.find_club(name) is not none)
      or @guests.any(guest => earlier.has_guest(guest.name)))
}

// The blankets to begin with, when this list is an edit of an earlier one. Each club keeps its own.
// If just one club went and just one came, it was renamed. Any other new club starts as usual.
pub fn GuestList.carry_over(self, earlier: GuestList, laid: Layout) -> Layout {
  require laid.size == earlier.club_names.size
  claim result.size == @club_names.size
  claim every club, name in @club_names {
    if earlier.find_club(name) is some(was) { identical(result[club], laid[was]) }
  }

  gone = earlier.club_names.filter(name => @find_club(name) is none)
  is_rename = gone.size == 1 and @club_names.count(name => earlier.find_club(name) is none) == 1
  renamed = if is_rename { earlier.find_club(gone[0]) } else { none }
  start = @picnic().start
  Layout(
    List.filled_by(@club_names.size, club => match (earlier.find_club(@club_names[club]), renamed) {
      (some(was), _) | (none, some(was)) => laid[was]
      (none, none) => start[club]
    })
  )
}
