// The ground that a blanket covers. Every blanket is convex, so it's all that lies on the inner
// side of each of its hems. Hems are in whole numbers, which makes the tests here exact.
import ./lawn { Point, guest_radius, is_under_guest, square_is_not_negative }

// A hem measures distances in steps, and there are this many to one of the lawn's units.
pub const steps = 4096

pub type Component = Int where -steps <= it <= steps
pub type Reach = Int where -4000 * steps <= it <= 4000 * steps

// A straight line. The vector (across, down) points away from the blanket and is just under `steps`
// long, and `reach` is how far the line is from the lawn's corner in that direction.
pub data Hem { across: Component, down: Component, reach: Reach }
  where across * across + down * down <= steps * steps

// How many steps the point is outside this hem, which is negative if it's inside.
pub fn Hem.overshoot(self, point: Point) -> Int { @across * point.x + @down * point.y - @reach }

pub data Outline { hems: List<Hem> }

pub fn Outline.covers(self, point: Point) -> Bool { @hems.all(hem => hem.overshoot(point) <= 0) }

// Whether a guest at this seat is wholly on the blanket.
pub fn Outline.holds_guest(self, seat: Point) -> Bool {
  @hems.all(hem => hem.overshoot(seat) <= -guest_radius * steps)
}

// Whether a guest at this seat is wholly off the blanket, because one hem runs between them.
pub fn Outline.misses_guest(self, seat: Point) -> Bool {
  @hems.any(hem => hem.overshoot(seat) > guest_radius * steps)
}

// Those two tests only measure from the seat's middle, but they answer for all of the guest.
pub proof fn answers_for_whole_guest(outline: Outline, seat: Point, point: Point) {
  require is_under_guest(point, seat)
  claim if outline.holds_guest(seat) { outline.covers(point) }
  claim if outline.misses_guest(seat) { not outline.covers(point) }

  prove every hem in outline.hems {
    (hem.overshoot(point) - hem.overshoot(seat)).abs() <= guest_radius * steps
  } by {
    changes_slowly(hem, seat, point)
  }
}

proof fn changes_slowly(hem: Hem, seat: Point, point: Point) {
  require is_under_guest(point, seat)
  claim (hem.overshoot(point) - hem.overshoot(seat)).abs() <= guest_radius * steps

  cauchy_schwarz(hem.across, hem.down, point.x - seat.x, point.y - seat.y)
}

proof fn cauchy_schwarz(a: Int, b: Int, x: Int, y: Int) {
  require a * a + b * b <= steps * steps, x * x + y * y <= guest_radius * guest_radius
  claim (a * x + b * y).abs() <= guest_radius * steps

  square_is_not_negative(a * guest_radius - x * steps)
  square_is_not_negative(b * guest_radius - y * steps)
  square_is_not_negative(a * guest_radius + x * steps)
  square_is_not_negative(b * guest_radius + y * steps)
}
