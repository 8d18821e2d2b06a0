// Sets of clubs. A guest belongs to one, and each patch of ground lies under the blankets of one.

pub const max_clubs = 5

// A club's position in its picnic's list, which is also the position of its blanket.
pub type Club = Int where 0 <= it < max_clubs

// One bit for each club, so that two sets are equal whatever order they were built in.
pub type Clubs { bits: u8 = 0 }
  claim @bits < 1 << max_clubs  // A spare bit could tell two sets apart that no club does.

pub fn Clubs.empty() -> Clubs {
  claim every club: Club { not result.has(club) }

  Clubs {}
}

pub fn Clubs.of(clubs: [Club]) -> Clubs {
  claim every club: Club { result.has(club) == clubs.has(club) }

  var set = Clubs.empty()
  for club in clubs { set = set.plus(club) }

  set
}

pub fn Clubs.has(self, club: Club) -> Bool { ((@bits >> club) & 1) == 1 }

pub fn Clubs.plus(self, club: Club) -> Clubs {
  claim every other: Club { result.has(other) == (other == club or @has(other)) }

  Clubs { bits: @bits | (u8(1) << club) }
}

pub fn Clubs.is_empty(self) -> Bool {
  claim result == every club: Club { not @has(club) }

  @bits == 0
}

// The same set with this club if it lacks it, and without it if it has it.
pub fn Clubs.toggled(self, club: Club) -> Clubs {
  claim every other: Club { result.has(other) == (@has(other) != (other == club)) }

  Clubs { bits: @bits ^ (u8(1) << club) }
}

pub const mix_count = 1 << max_clubs

// Each set has a number of its own, by which to look it up in a list.
pub fn Clubs.number(self) -> Size {
  claim result < mix_count

  @bits
}

// Each member once, in the clubs' order.
pub fn Clubs.list(self) -> List<Club> {
  claim every club: Club { result.has(club) == @has(club) }
  claim every i in 1..result.size { result[i - 1] < result[i] }

  var found = List<Club>()
  for club in 0..max_clubs {
    if @has(club) { found.push(club) }
  }

  found
}

// Guests are matched with regions by `==`, so it has to mean that the members are the same.
pub proof fn are_equal_by_members(a: Clubs, b: Clubs) {
  claim (a == b) == every club: Club { a.has(club) == b.has(club) }
  claim a.is_empty() == (a == Clubs.empty())
}

expect Clubs.of([2, 0, 2]) == Clubs.of([0, 2])
expect Clubs.of([4, 1]).list() == [1, 4]
expect Clubs.of([]).is_empty() and not Clubs.of([0]).is_empty()
