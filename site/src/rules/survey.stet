// Seats everyone who can be seated, and then judges each region by who really got a seat.
import ./clubs { Clubs, max_clubs }
import ./gaps { is_gap }
import ./lawn { Point }
import ./outline { Outline }
import ./regions { Region }
import ./seating { Seating }
import ./usher

pub type Verdict =
  | roomy    // Everyone who belongs here has a seat.
  | crowded  // The region is there, but someone is left waiting.
  | missing  // Someone belongs here, but the blankets make no such region.
  | nobodys  // The blankets make this region, but nobody belongs in it.

// How things stand for the guests who belong to exactly these clubs.
pub data Patch { clubs: Clubs, invited: Int, seated: Int, verdict: Verdict }

pub type Survey {
  pub readonly seating: Seating,
  pub readonly regions: List<Region>,
  pub readonly patches: List<Patch>,
}
  claim every patch in @patches { is_true_of(patch, @seating, @regions) }
  // No guest is left out of the report, and nor is any region but the grass.
  claim every clubs in @seating.guests {
    any patch in @patches { patch.clubs == clubs }
  }
  claim every region in @regions {
    region.clubs.is_empty() or any patch in @patches { patch.clubs == region.clubs }
  }
  // No set of clubs is reported twice, or counted twice as nobody's.
  claim every later in 0..@patches.size {
    every earlier in 0..later { @patches[earlier].clubs != @patches[later].clubs }
  }
  claim leaves_no_gap(@seating)

// Nobody waits while there's a place where they could sit down.
spec fn leaves_no_gap(seating: Seating) -> Bool {
  every guest, clubs in seating.guests {
    seating.seats[guest] is not none or is_full(seating, clubs)
  }
}

spec fn is_full(seating: Seating, clubs: Clubs) -> Bool {
  every at: Point { not is_gap(seating, clubs, at) }
}

spec fn is_true_of(patch: Patch, seating: Seating, found: [Region]) -> Bool {
  has_guests = any clubs in seating.guests { clubs == patch.clubs }
  has_ground = any region in found { region.clubs == patch.clubs }
  all_sit = every guest, clubs in seating.guests {
    if clubs == patch.clubs { seating.seats[guest] is not none }
  }

  is_counted = patch.invited == seating.guests.count(clubs => clubs == patch.clubs)
    and patch.seated == range_list(0, seating.guests.size)
      .count(guest => is_seated_in(patch.clubs, seating, guest))

  is_counted and match patch.verdict {
    :roomy => has_guests and all_sit
    :crowded => not all_sit and has_ground
    :missing => not all_sit and not has_ground
    :nobodys => not has_guests and has_ground and not patch.clubs.is_empty()
  }
}

spec fn is_seated_in(clubs: Clubs, seating: Seating, guest: Int) -> Bool {
  seating.guests.get(guest) == clubs and seating.seats.get(guest) is some(some(_))
}

pub fn Survey.new(blankets: [Outline], guests: [Clubs]) -> Survey {
  require blankets.size <= max_clubs
  claim result.seating.blankets == blankets and result.seating.guests == guests

  found = regions.find(blankets)
  seating = seat_everyone(blankets, guests, found)
  Survey {
    patches: sets_to_judge(guests, found).map(clubs => judge(clubs, seating, found)),
    seating,
    regions: found,
  }
}

fn seat_everyone(blankets: [Outline], guests: [Clubs], found: [Region]) -> Seating {
  claim result.blankets == blankets and result.guests == guests
  claim leaves_no_gap(result)

  var seating = Seating(blankets, guests)
  for region in found {
    count = guests.count(clubs => clubs == region.clubs)
    if count == 0 { continue }

    var seats = usher.find_seats(blankets, region, count)
    for guest, clubs in guests {
      if clubs == region.clubs { seating.offer(guest, seats.pop() else break) }
    }
  }

  fill_gaps(edit seating)
  seating
}

fn fill_gaps(edit seating: Seating) {
  claim seating.blankets == old seating.blankets and seating.guests == old seating.guests
  claim leaves_no_gap(seating)

  var full = List<Clubs>()
  for guest in 0..seating.guests.size {
    invariant every clubs in full { is_full(seating, clubs) }
    invariant every earlier in 0..guest {
      seating.seats[earlier] is not none or full.has(seating.guests[earlier])
    }

    clubs = seating.guests[guest]
    if seating.seats[guest] is not none or full.has(clubs) { continue }
    match gaps.find(seating, clubs) {
      some(seat) => seating.offer(guest, seat)
      none => full.push(clubs)
    }
  }
}

spec fn is_worth_judging(clubs: Clubs, guests: [Clubs], found: [Region]) -> Bool {
  guests.has(clubs) or (not clubs.is_empty() and any region in found { region.clubs == clubs })
}

// The guests' sets of clubs come first, in the order of the guest list.
fn sets_to_judge(guests: [Clubs], found: [Region]) -> List<Clubs> {
  claim every clubs in result { is_worth_judging(clubs, guests, found) }
  claim every clubs in guests { result.has(clubs) }
  claim every region in found { region.clubs.is_empty() or result.has(region.clubs) }
  claim every later in 0..result.size {
    every earlier in 0..later { result[earlier] != result[later] }
  }

  var sets = List<Clubs>()
  for clubs in guests {
    if not sets.has(clubs) { sets.push(clubs) }
  }

  for region in found {
    if not region.clubs.is_empty() and not sets.has(region.clubs) { sets.push(region.clubs) }
  }

  sets
}

fn judge(clubs: Clubs, seating: Seating, found: [Region]) -> Patch {
  proved require is_worth_judging(clubs, seating.guests, found)
  claim result.clubs == clubs and is_true_of(result, seating, found)

  var invited = 0, seated = 0
  for guest, theirs in seating.guests {
    invariant 0 <= seated <= invited <= guest
    invariant invited == seating.guests[..guest].count(it => it == clubs)
    invariant seated == range_list(0, guest).count(it => is_seated_in(clubs, seating, it))
    invariant (seated == invited) == every earlier in 0..guest {
      if seating.guests[earlier] == clubs { seating.seats[earlier] is not none }
    }

    if theirs != clubs { continue }
    invited += 1
    if seating.seats[guest] is not none { seated += 1 }
  }

  has_ground = found.any(region => region.clubs == clubs)
  Patch { clubs, invited, seated, verdict: verdict(invited > 0, seated == invited, has_ground) }
}

table verdict(has_guests: Bool, all_sit: Bool, has_ground: Bool) -> Verdict {
  false | _     | _     => :nobodys
  true  | true  | _     => :roomy
  true  | false | true  => :crowded
  true  | false | false => :missing
}

pub fn Survey.region_of(self, clubs: Clubs) -> read Region? {
  @regions.first_where(region => region.clubs == clubs)
}

// How many patches are nobody's. The page tells the player that these are wasted.
pub fn Survey.nobodys_count(self) -> Int { @patches.count(patch => patch.verdict == :nobodys) }

pub fn Survey.is_everyone_seated(self) -> Bool {
  claim result == every seat in @seating.seats { seat is not none }

  @seating.waiting_count() == 0
}

// Whether everyone has a seat, and no patch is nobody's.
pub fn Survey.is_perfect(self) -> Bool {
  spec is_all_used = every region in @regions {
    region.clubs.is_empty() or @seating.guests.has(region.clubs)
  }

  claim result == (@is_everyone_seated() and is_all_used)

  @is_everyone_seated() and @nobodys_count() == 0
}
