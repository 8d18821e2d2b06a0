// Which picnic to play. It's kept in the page's address, so that a link, a reload and the Back
// button all lead to the same one.
import ./guest_list { GuestList }
import ./levels
import ./picnic { Picnic }
import ./surprise { Seed }

pub type Level = Int where 1 <= it <= levels.count

pub type Choice = level(Level) | surprise(Seed) | own(GuestList)

pub fn Choice.picnic(self) -> Picnic {
  match self {
    :level(number) => levels.all[number - 1]
    :surprise(seed) => surprise.picnic_for(seed)
    :own(list) => list.picnic()
  }
}

// The picnic after this one, if there is one.
pub fn Choice.next(self) -> Choice? {
  match self {
    :level(number) => :level(try Level.of(number + 1))
    :surprise(seed) => :surprise((seed + 1) % surprise.seed_count)
    :own(_) => none
  }
}

// What follows the # in the address.
pub fn Choice.fragment(self) -> Text {
  match self {
    :level(number) => "level-{number}"
    :surprise(seed) => "surprise-{seed}"
    :own(list) => "guests-{list.typed}"
  }
}

pub fn Choice.read(fragment: Str) -> Choice? {
  (kind, some(rest)) = fragment.cut('-') else return none
  match kind {
    "level" => :level(try Level.of(try rest.to_int()))
    "surprise" => :surprise(try Seed.of(try rest.to_int()))
    "guests" => :own(guest_list.read(rest) catch _ { return none })
    else => none
  }
}

expect Choice.read("level-8") == Choice.level(8) and Choice.level(8).next() is none

test "an address that names no picnic is refused" {
  for fragment in ["", "level", "level-0", "level-9", "level-x", "lunch-1", "guests-Ada"] {
    expect Choice.read(fragment) is none
  }
}

test "a choice reads back from its address" (level: Level, seed: Seed) {
  for choice in [
    Choice.level(level),
    :surprise(seed),
    :own(guest_list.read("Jo-Ann: five-a-side\nGran:")),
  ] {
    expect Choice.read(choice.fragment()) == choice
  }
}

test "only a typed list lets the player change shapes" {
  expect Choice.own(guest_list.read("Ada: Chess")).picnic().may_change_shapes
  expect not Choice.surprise(7).picnic().may_change_shapes
  expect not levels.all.any(picnic => picnic.may_change_shapes)
}
