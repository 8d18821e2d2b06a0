import random

test "names and clubs are read whatever their case and spacing" {
  list = read("  Ada ,Jun:Chess,  Late   Swim,\r\n\nZoë: late swim, CHESS, chess\nGran:")
  expect list.club_names == ["Chess", "Late Swim"]
  expect list.guests.map(guest => guest.name) == ["Ada", "Jun", "Zoë", "Gran"]
  expect list.guests.map(guest => guest.clubs.list()) == [[0, 1], [0, 1], [0, 1], []]
  expect list.picnic().seconds == 150
}

test "a club that's pasted with a no-break space or a hidden mark is still the same club" {
  list = read("Ada: Book club\nJun: Book\u{a0}club\nLi: \u{200e}Book club\nGran: \u{200b}")
  expect list.club_names == ["Book club"]
  expect list.guests.map(guest => guest.clubs.list()) == [[0], [0], [0], []]
}

fn complaint(text: Str) -> Text {
  _ = read(text) catch problem { return "{problem.line else 0}: {problem.message}" }
  "none"
}

test "a mistake is reported with its line" {
  expect complaint("Ada: chess\n\nJun chess") == "3: Put a colon between the name and the clubs."
  expect complaint("Ada: chess, Jun: choir").starts_with("1: Use one colon")
  expect complaint(" , : chess") == "1: Put a name before the colon."
  expect complaint("Zoë: chess\nZOË: choir").starts_with("2: ZOË is listed twice.")
  expect complaint("") == "0: Put at least one guest in a club."
  expect complaint("Gran:") == complaint("")
}

test "Chinese and Arabic commas separate names, and a Chinese colon is a colon" {
  chinese = read("小明，小红：象棋、合唱")
  expect chinese.guests.map(guest => guest.name) == ["小明", "小红"]
  expect chinese.club_names == ["象棋", "合唱"]
  expect chinese.guests.map(guest => guest.clubs.list()) == [[0, 1], [0, 1]]
  expect read("小明，小红: 象棋，合唱").guests == chinese.guests

  arabic = read("Ada، Bo: Chess")
  expect arabic.guests.map(guest => guest.name) == ["Ada", "Bo"] and arabic.club_names == ["Chess"]
  expect arabic.guests.map(guest => guest.clubs.list()) == [[0], [0]]
  expect complaint("Ada：Chess: Choir").starts_with("1: Use one colon")
}

test "a list can go right up to each limit, and no further" {
  expect complaint("Ada: a, b, c, d, e\nJun: E") == "none"
  expect complaint("Ada: a, b, c, d, e\nJun: f").ends_with("none left for “f”.")
  expect complaint("Ada: {"é".repeat(24)}") == "none"
  expect complaint("Ada: {"é".repeat(25)}") == "1: Keep each name to 24 letters."

  forty = List.filled_by(40, i => "Guest {i}: chess").join("\n")
  expect complaint(forty) == "none"
  expect complaint("{forty}\nAda: chess") == "41: The lawn only has room for 40 guests."
}

test "each guest gets just the clubs that were typed for them" (rows: List<List<Club>>) {
  typed = [[Club(2)]] + rows[..min(rows.size, max_guests - 1)].map(row => row)
  lines =
    List.filled_by(typed.size, i => "Guest {i}: {typed[i].map(club => "Club {club}").join(",")}")
  list = read(lines.join("\n"))
  expect list.guests.size == typed.size
  for i, guest in list.guests {
    found = guest.clubs.list().map(club => list.club_names[club])
    expect found.sorted() == Clubs.of(typed[i]).list().map(club => "Club {club}")
  }
}

test "any text is read or refused, and what's read can be played" (name: Text, club: Text) {
  list = read("{name}:{club}") catch _ { return }
  picnic = list.picnic()
  expect picnic.survey(picnic.start).seating.places().size == list.guests.size
}

test "a changed list is an edit if it shares a club or a guest, however they're spelled" {
  earlier = read("Ada: chess\nBo:")
  for list in ["Jun: CHESS", "ada: judo", "Jun: judo\n bo :", "Ada: chess\nBo: "] {
    expect read(list).is_edit_of(earlier)
  }

  for list in ["Jun: judo", "Chess: ada", earlier.typed] {
    expect not read(list).is_edit_of(earlier)
  }
}

// A blanket that no club starts with, and that tells whose it is.
fn marked(club: Int) -> Blanket { Blanket(:oval, (100.0 + F64(club), 100.0), (90.0, 90.0)) }

fn carried(before: Str, after: Str) -> List<Blanket> {
  earlier = read("Ada: {before}")
  read("Jun: {after}").carry_over(earlier, Layout(List.filled_by(earlier.club_names.size, marked)))
}

test "blankets are carried over by name, and through one rename" {
  clubs = "chess, choir, judo"
  usual = read("Ada: a, b, c").picnic().start
  expect carried(clubs, "Judo, chess, choir") == [marked(2), marked(0), marked(1)]
  expect carried(clubs, "chess, judo") == [marked(0), marked(2)]
  expect carried(clubs, "yoga, chess, judo") == [marked(1), marked(0), marked(2)]
  expect carried(clubs, "yoga, choir, polo") == [usual[0], marked(1), usual[2]]
  expect carried("chess, choir", "chess, choir, judo") == [marked(0), marked(1), usual[2]]
  expect carried("chess", "polo") == [marked(0)]
}

test "whichever clubs come and go, each has the blanket that the rule gives it" (seed: u16) {
  var rng = random.new(seed)
  all = List.filled_by(6, club => "club {club}")
  (before, after) = (rng.sample(all, 1 + rng.below(5)), rng.sample(all, 1 + rng.below(5)))
  went = before.filter(club => not after.has(club))
  came = after.filter(club => not before.has(club))
  usual = read("Ada: {after.join(",")}").picnic().start

  blankets = carried(before.join(","), after.join(",").upper_ascii())
  expect blankets.size == after.size
  for i, club in after {
    owner = if came == [club] and went.size == 1 { went[0] } else { club }
    expect blankets[i] == if before.find(owner) is some(was) { marked(was) } else { usual[i] }
  }
}

type Spacing = plain | tab | no_break | narrow | wide
type Hidden = nothing | direction_mark | zero_width_space | soft_hyphen | byte_order_mark

// One way to write a name of two words, which a reader couldn't tell from any other but by its
// case.
data Writing { spacing: Spacing, hidden: Hidden, hidden_at: u8, is_capitals: Bool }

fn Writing.of(self, first: Str, second: Str) -> Text {
  space = ["  ", "\t", "\u{a0}", "\u{202f}", "\u{3000}"][Int(@spacing)]
  var parts: List<Text> = [space, first, space, space, second, space]
  parts.insert(@hidden_at % 7, ["", "\u{200e}", "\u{200b}", "\u{ad}", "\u{feff}"][Int(@hidden)])
  if @is_capitals { unicode.upper(parts.join("")) } else { parts.join("") }
}

test "names that read the same are the same, and others aren't" (one: Writing, other: Writing) {
  club = one.of("Café", "club")
  expect read("Ada:{club}\nJun:{other.of("Café", "club")}").club_names.size == 1
  expect read("Ada:{club}\nJun:{other.of("Cafe", "club")}").club_names.size == 2
  expect read("Ada:{club}\nGran:{other.of("", "")}").guests[1].clubs.is_empty()

  guest = one.of("Mary", "Ann")
  expect complaint("{guest}: chess\n{other.of("Mary", "Ann")}:").contains("is listed twice")
  expect complaint("{guest}: chess\n{other.of("", "")}\n{other.of("Mar", "yAnn")}:") == "none"
}

type Mark = name | comma(Comma) | colon(is_wide: Bool) | new_line
type Comma = ascii | wide | ideographic | arabic

// What a list means, or else why it's refused.
fn meaning(text: Str) -> (List<Text>, List<Guest>, Text) {
  list = read(text) catch _ { return ([], [], complaint(text)) }
  expect list.typed == text
  (list.club_names, list.guests, "")
}

test "a list reads the same whichever commas and colons it's typed with" (marks: List<Mark>) {
  var typed = "Ada: chess\nBo", plain = "Ada: chess\nBo"
  for i, mark in marks + [Mark.colon(false), :name] {
    (theirs, ours) = match mark {
      :name => ("名{i}", "名{i}")
      :comma(comma) => ([",", "，", "、", "،"][Int(comma)], ",")
      :colon(is_wide) => (if is_wide { "：" } else { ":" }, ":")
      :new_line => ("\nGuest {i}", "\nGuest {i}")
    }

    typed.add(theirs)
    plain.add(ours)
    expect meaning(typed) == meaning(plain)
  }
}
