// A puzzle: the clubs, the guests, and how long the rain will hold off.
import ./blanket { Blanket, Shape }
import ./clubs { Club, Clubs, max_clubs }
import ./survey { Survey }

// The path below the lawn has room for this many to wait.
pub const max_guests = 40

pub data Guest { name: Text, clubs: Clubs }

// A blanket for each club, in the clubs' order.
pub type Layout = List<Blanket> where it.size <= max_clubs

pub data Picnic {
  title: Text,
  story: Text,
  club_names: List<Text>,
  guests: List<Guest>,
  seconds: Int,
  start: Layout,
  // Clubs that were typed in come with none, and get an Answer from a search.
  perfect_layout: Layout? = none,
  may_change_shapes: Bool = false,
}

pub fn Picnic.survey(self, layout: Layout) -> Survey {
  claim result.seating.guests == @guests.map(guest => guest.clubs)
  claim result.seating.blankets == layout.map(blanket => blanket.outline())

  Survey(layout.map(blanket => blanket.outline()), @guests.map(guest => guest.clubs))
}

// Whether a player of this picnic could have put its blankets down like this.
pub fn Picnic.allows(self, layout: Layout) -> Bool {
  if layout.size != @start.size { return false }
  for club, blanket in layout {
    has_fair_shape = @may_change_shapes or blanket.shape == @start[club].shape
    if not (has_fair_shape and blanket.is_well_laid()) { return false }
  }

  true
}

// The blanket to help with: the selected one if it's out of place, and otherwise the first that is.
pub fn next_to_lay(laid: Layout, target: Layout, selected: Club?) -> Club? {
  require laid.size == target.size
  claim (result is none) == every club, blanket in laid { blanket.lies_like(target[club]) }
  claim if result is some(club) { club < laid.size and not laid[club].lies_like(target[club]) }
  claim if selected is some(club) and club < laid.size and not laid[club].lies_like(target[club]) {
    result == club
  }

  claim if result is some(club) and result != selected {
    every earlier in 0..club { laid[earlier].lies_like(target[earlier]) }
  }

  var first: Club? = none
  for club, blanket in laid {
    if blanket.lies_like(target[club]) { continue }
    if selected == Club(club) { return selected }
    if first is none { first = Club(club) }
  }

  first
}

// A set of clubs in words, such as "Chess + Choir".
pub fn Picnic.describe(self, clubs: Clubs) -> Text {
  match clubs.list() {
    [] => "No club"
    [only] => "{@club_names[only]} only"
    else => clubs.list().map(club => @club_names[club]).join(" + ")
  }
}

// Small blankets, with none touching another.
pub fn spread_out(shapes: [Shape]) -> Layout {
  require shapes.size <= max_clubs

  centers = starting_centers(shapes.size)
  Layout(List.filled_by(shapes.size, i => Blanket(shapes[i], centers[i], (240.0, 180.0))))
}

table starting_centers(count: Int) -> List<(F64, F64)> {
  1    => [(450.0, 320.0)]
  2    => [(260.0, 320.0), (640.0, 320.0)]
  3    => [(260.0, 190.0), (640.0, 190.0), (450.0, 450.0)]
  4    => [(260.0, 190.0), (640.0, 190.0), (260.0, 450.0), (640.0, 450.0)]
  else => [(160.0, 190.0), (450.0, 190.0), (740.0, 190.0), (290.0, 450.0), (610.0, 450.0)]
}

const first_names = [
  "Ada", "Bashir", "Cleo", "Dev", "Elif", "Femi", "Greta", "Hugo", "Ines", "Jun",
  "Kofi", "Lena", "Mateo", "Nia", "Omar", "Pia", "Quinn", "Rosa", "Sami", "Tove",
  "Umar", "Vera", "Wen", "Ximena", "Yusuf", "Zoe", "Arlo", "Bea", "Chidi", "Dara",
  "Emre", "Freya", "Gil", "Hana", "Ivo", "Jo", "Kai", "Lola", "Milo", "Noor",
]

// Some guests who all belong to the same clubs.
pub data Party { size: Int, clubs: Clubs }

pub fn Party.new(size: Int, clubs: [Club]) -> Party { Party { size, clubs: Clubs.of(clubs) } }

// Makes up a name for each member of each party.
pub fn invite(parties: [Party]) -> List<Guest> {
  memberships = parties.flat_map(party => List.filled(party.size, party.clubs))
  List.filled_by(memberships.size, i => Guest { name: first_names[i], clubs: memberships[i] })
}
