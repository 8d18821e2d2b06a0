// Finds a seat if there's one left anywhere on the lawn. The usher only looks at every third row
// and column, so this has the last word before a guest is left waiting. It halves the lawn again
// and again, and gives up a part only when one blanket or one guest rules out all of it.
import ./clubs { Club, Clubs, max_clubs }
import ./lawn { Coordinate, Point, are_apart, guest_radius }
import ./outline { Hem, Outline, steps }
import ./seating { Seating }

// Whether a member of just these clubs could sit down here, without anyone else having to move.
// It doesn't use a Seating's own test of a seat, so that one that was too strict would be noticed.
pub spec fn is_gap(seating: Seating, clubs: Clubs, at: Point) -> Bool {
  is_on_lawn = guest_radius <= at.x <= lawn.width - guest_radius
    and guest_radius <= at.y <= lawn.height - guest_radius

  is_on_lawn
    and (every club: Club { is_on_right_side(seating.blankets, clubs, at, club) })
    and every seat in seating.seats { is_clear_of(seat, at) }
}

spec fn is_on_right_side(blankets: [Outline], clubs: Clubs, at: Point, club: Club) -> Bool {
  blanket = blankets.get(club) else return not clubs.has(club)
  if clubs.has(club) {
    every hem in blanket.hems { hem.overshoot(at) <= -guest_radius * steps }
  } else {
    any hem in blanket.hems { hem.overshoot(at) > guest_radius * steps }
  }
}

spec fn is_clear_of(seat: Point?, at: Point) -> Bool {
  other = seat else return true
  (other.x - at.x) * (other.x - at.x) + (other.y - at.y) * (other.y - at.y)
    >= 4 * guest_radius * guest_radius
}

pub fn find(seating: Seating, clubs: Clubs) -> Point? {
  claim if result is some(at) { is_gap(seating, clubs, at) }
  claim if result is none {
    every at: Point { not is_gap(seating, clubs, at) }
  }

  (right, bottom) = (lawn.width - guest_radius, lawn.height - guest_radius)
  search(seating, clubs, Plot { left: guest_radius, top: guest_radius, right, bottom })
}

// A rectangle of places where a guest's middle could be, with its edges included.
data Plot { left: Coordinate, top: Coordinate, right: Coordinate, bottom: Coordinate }
  where guest_radius <= left <= right <= lawn.width - guest_radius
    and guest_radius <= top <= bottom <= lawn.height - guest_radius

spec fn Plot.has(self, at: Point) -> Bool { @left <= at.x <= @right and @top <= at.y <= @bottom }

fn search(seating: Seating, clubs: Clubs, plot: Plot) -> Point? {
  claim terminates
  claim if result is some(at) { is_gap(seating, clubs, at) }
  claim if result is none {
    every at: Point { not (plot.has(at) and is_gap(seating, clubs, at)) }
  }

  decreases plot.right - plot.left + plot.bottom - plot.top

  for club in 0..max_clubs {
    if plot.is_on_wrong_side(seating.blankets, clubs, club) { return none }
  }

  if seating.seats.any(seat => plot.is_taken_by(seat)) { return none }
  if plot.left == plot.right and plot.top == plot.bottom {
    return Point { x: plot.left, y: plot.top }
  }

  (first, second) = plot.halves()
  search(seating, clubs, first) else search(seating, clubs, second)
}

fn Plot.halves(self) -> (Plot, Plot) {
  require @left < @right or @top < @bottom

  if @right - @left > @bottom - @top {
    middle = (@left + @right) / 2
    (Plot { ..self, right: middle }, Plot { ..self, left: middle + 1 })
  } else {
    middle = (@top + @bottom) / 2
    (Plot { ..self, bottom: middle }, Plot { ..self, top: middle + 1 })
  }
}

// Whether all of the plot is too far out of a blanket that's needed, or too close to one that
// isn't.
fn Plot.is_on_wrong_side(self, blankets: [Outline], clubs: Clubs, club: Club) -> Bool {
  claim every at: Point {
    if result and @has(at) { not is_on_right_side(blankets, clubs, at, club) }
  }

  claim if @left == @right and @top == @bottom {
    result or is_on_right_side(blankets, clubs, Point { x: @left, y: @top }, club)
  }

  blanket = blankets.get(club) else return clubs.has(club)
  if clubs.has(club) {
    blanket.hems.any(hem => @least_overshoot(hem) > -guest_radius * steps)
  } else {
    blanket.hems.all(hem => @most_overshoot(hem) <= guest_radius * steps)
  }
}

fn Plot.least_overshoot(self, hem: Hem) -> Int {
  claim every at: Point {
    if @has(at) { result <= hem.overshoot(at) }
  }

  hem.overshoot(Point {
    x: if hem.across < 0 { @right } else { @left },
    y: if hem.down < 0 { @bottom } else { @top },
  })
}

fn Plot.most_overshoot(self, hem: Hem) -> Int {
  claim every at: Point {
    if @has(at) { result >= hem.overshoot(at) }
  }

  hem.overshoot(Point {
    x: if hem.across < 0 { @left } else { @right },
    y: if hem.down < 0 { @top } else { @bottom },
  })
}

// Whether even the plot's furthest corner is too close to this guest.
fn Plot.is_taken_by(self, seat: Point?) -> Bool {
  claim every at: Point {
    if result and @has(at) { not is_clear_of(seat, at) }
  }

  guest = seat else return false
  x = if 2 * guest.x < @left + @right { @right } else { @left }
  y = if 2 * guest.y < @top + @bottom { @bottom } else { @top }
  prove every at: Point {
    if @has(at) {
      guest.squared_distance(at) <= guest.squared_distance(Point { x, y })
    }
  }

  not are_apart(guest, Point { x, y })
}
