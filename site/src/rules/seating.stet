// Who sits where. The rules of seating are claims here, and since no other file can write a
// Seating's fields, they hold for every seating that the page ever has.
import ./clubs { Club, Clubs, max_clubs }
import ./lawn { Point, are_apart, is_under_guest }
import ./outline { Outline }

// A guest is known by their position in `guests`, and a club's blanket by its position in
// `blankets`. A guest who has no seat is waiting.
pub type Seating {
  pub readonly blankets: List<Outline>,
  pub readonly guests: List<Clubs>,
  pub readonly seats: List<Point?>,
}
  claim @seats.size == @guests.size
  claim every guest, seat in @seats {
    if seat is some(point) { suits(@blankets, @guests[guest], point) }
  }
  claim every a in 0..@seats.size {
    every b in 0..@seats.size { a == b or do_not_clash(@seats[a], @seats[b]) }
  }

// Whether a member of just these clubs could sit here: wholly on each of their blankets, and wholly
// off all the others.
fn suits(blankets: [Outline], clubs: Clubs, seat: Point) -> Bool {
  claim result
    == (seat.is_well_inside() and every club: Club { agrees(blankets, clubs, seat, club) })

  for club in 0..max_clubs {
    if not agrees(blankets, clubs, seat, club) { return false }
  }

  seat.is_well_inside()
}

fn agrees(blankets: [Outline], clubs: Clubs, seat: Point, club: Club) -> Bool {
  blanket = blankets.get(club) else return not clubs.has(club)
  if clubs.has(club) { blanket.holds_guest(seat) } else { blanket.misses_guest(seat) }
}

fn do_not_clash(first: Point?, second: Point?) -> Bool {
  are_apart(first else return true, second else return true)
}

pub fn Seating.new(take blankets: List<Outline>, take guests: List<Clubs>) -> Seating {
  claim result.blankets == blankets and result.guests == guests
  claim every seat in result.seats { seat is none }

  seats = List<Point?>.filled(guests.size, none)
  Seating { blankets, guests, seats }
}

// Gives a guest this seat if the rules allow it, and otherwise changes nothing.
pub fn Seating.offer(edit self, guest: Size, seat: Point) -> ignorable Bool {
  require guest < @guests.size
  spec is_free = every other in old @seats { do_not_clash(other, seat) }
  claim result == (is_free and suits(@blankets, @guests[guest], seat))
  claim @blankets == old @blankets and @guests == old @guests
  claim every other in 0..@seats.size {
    @seats[other] == if result and other == guest { some(seat) } else { (old @seats)[other] }
  }

  if not suits(@blankets, @guests[guest], seat) { return false }
  if not @seats.all(other => do_not_clash(other, seat)) { return false }
  @seats[guest] = seat
  true
}

// Where a guest is shown. Those who wait are numbered from the front of the queue.
pub type Place = seated(Point) | waiting(Int)

pub fn Seating.places(self) -> List<Place> {
  claim result.size == @guests.size
  claim every guest, place in result { place == @place_of(guest) }

  List.filled_by(@seats.size, guest => @place_of(guest))
}

fn Seating.place_of(self, guest: Size) -> Place {
  require guest < @seats.size

  match @seats[guest] {
    some(seat) => :seated(seat)
    none => :waiting(@seats[..guest].count(seat => seat is none))
  }
}

pub fn Seating.seated_count(self) -> Int { @seats.count(seat => seat is not none) }
pub fn Seating.waiting_count(self) -> Int { @seats.count(seat => seat is none) }

// The first rule: under every point of a seated guest are exactly the blankets of their clubs.
pub proof fn sits_on_own_blankets(
  seating: Seating,
  guest: Size,
  seat: Point,
  point: Point,
  club: Club,
) {
  require guest < seating.guests.size, seating.places()[guest] == :seated(seat)
  require is_under_guest(point, seat)

  spec is_on_blanket = club < seating.blankets.size and seating.blankets[club].covers(point)
  claim is_on_blanket == seating.guests[guest].has(club)
  claim 0 < point.x < lawn.width and 0 < point.y < lawn.height

  if club < seating.blankets.size {
    outline.answers_for_whole_guest(seating.blankets[club], seat, point)
  }
}

// The second rule: each guest has one place, in a seat or in the queue, and nobody else has it.
pub proof fn has_one_place(seating: Seating, guest: Size, other: Size) {
  require guest < other < seating.guests.size
  claim seating.places().size == seating.guests.size
  claim seating.places()[guest] != seating.places()[other]
}

// Turns are all different, so keeping them under the queue's length leaves no hole in it.
pub proof fn queues_closely(seating: Seating, guest: Size) {
  require guest < seating.guests.size
  claim (seating.places()[guest] is :waiting(_)) == (seating.seats[guest] is none)
  claim if seating.places()[guest] is :waiting(turn) { 0 <= turn < seating.waiting_count() }
}

pub proof fn counts_everyone_once(seating: Seating) {
  claim seating.seated_count() == seating.places().count(place => place is :seated(_))
  claim seating.seated_count() + seating.waiting_count() == seating.guests.size
}

// Nobody sits on anybody else.
pub proof fn never_overlap(
  seating: Seating,
  guest: Size,
  other: Size,
  a: Point,
  b: Point,
  point: Point,
) {
  require guest < other < seating.guests.size
  require seating.places()[guest] == :seated(a), seating.places()[other] == :seated(b)
  claim not (is_under_guest(point, a) and is_under_guest(point, b))

  lawn.share_no_ground(a, b, point)
}
