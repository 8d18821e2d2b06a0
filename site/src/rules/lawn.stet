// The lawn, and the room that a guest takes up on it. Lengths are in the picture's units, and y
// grows downward.

pub const width = 900
pub const height = 640

// A seated guest is a disc.
pub const guest_radius = 20

// Seats are at whole coordinates, so that every test of one is exact.
pub type Coordinate = Int where -2000 <= it <= 2000
pub data Point { x: Coordinate, y: Coordinate }

pub fn Point.squared_distance(self, other: Point) -> Int {
  (@x - other.x) * (@x - other.x) + (@y - other.y) * (@y - other.y)
}

// Whether a guest who sat here would be wholly on the lawn.
pub fn Point.is_well_inside(self) -> Bool {
  guest_radius <= @x <= width - guest_radius and guest_radius <= @y <= height - guest_radius
}

// Whether a guest who sits at `seat` is on top of `point`. The rim doesn't count, so two guests may
// touch.
pub spec fn is_under_guest(point: Point, seat: Point) -> Bool {
  (point.x - seat.x) * (point.x - seat.x) + (point.y - seat.y) * (point.y - seat.y)
    < guest_radius * guest_radius
}

// Whether guests can sit at both seats without overlapping.
pub fn are_apart(a: Point, b: Point) -> Bool {
  a.squared_distance(b) >= 4 * guest_radius * guest_radius
}

pub proof fn share_no_ground(a: Point, b: Point, point: Point) {
  require are_apart(a, b)
  claim not (is_under_guest(point, a) and is_under_guest(point, b))

  square_is_not_negative(2 * point.x - a.x - b.x)
  square_is_not_negative(2 * point.y - a.y - b.y)
}

pub proof fn square_is_not_negative(n: Int) { claim n * n >= 0 }

expect are_apart(Point { x: 100, y: 100 }, Point { x: 124, y: 132 })
expect not are_apart(Point { x: 100, y: 100 }, Point { x: 124, y: 131 })
