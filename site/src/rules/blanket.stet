// A blanket as the player handles it: a shape with a place, a size and an angle.
import ./lawn
import ./outline { Component, Hem, Outline, Reach, steps }
import ./polygon { Polygon }
import ./vector { Vector }

pub table Shape | label: Str {
  rectangle     | "Rectangle"
  oval          | "Oval"
  triangle      | "Triangle"
  hexagon       | "Hexagon"
  half_moon     | "Half moon"
}

// The smallest blanket of any shape still has room for one guest.
pub const min_side = 80.0

pub const corner_radius = 6.0

// Each corner is rounded by short hems, which turn by at most this many degrees. Without them, a
// guest couldn't sit close to the tip of another club's triangle.
const sharpest_turn = 30.0

// The width and height are those that it's drawn at, and that guests sit by.
pub data Blanket {
  shape: Shape,
  center: Vector,
  width: F64,
  height: F64,
  degrees: F64 = 0.0,
  // The width and height that the player gave it, while its angle or shape leaves no room for them.
  full_size: (F64, F64)? = none,
}

pub fn Blanket.new(shape: Shape, at: (F64, F64), size: (F64, F64), degrees: F64 = 0.0) -> Blanket {
  Blanket { shape, center: Vector { x: at.0, y: at.1 }, width: size.0, height: size.1, degrees }
}

// The shape's corners, clockwise, in a square that goes from -1 to 1.
pub fn Shape.corners(self) -> List<Vector> {
  match self {
    :rectangle => at([(-1.0, -1.0), (1.0, -1.0), (1.0, 1.0), (-1.0, 1.0)])
    :triangle => at([(0.0, -1.0), (1.0, 1.0), (-1.0, 1.0)])
    :hexagon => at([(-0.5, -1.0), (0.5, -1.0), (1.0, 0.0), (0.5, 1.0), (-0.5, 1.0), (-1.0, 0.0)])
    :oval => List.filled_by(60, i => Vector.toward(6.0 * F64(i)))
    :half_moon => List.filled_by(31, i => {
      on_circle = Vector.toward(180.0 + 6.0 * F64(i))
      Vector { x: on_circle.x, y: 2.0 * on_circle.y + 1.0 }
    })
  }
}

fn at(pairs: [(F64, F64)]) -> List<Vector> { pairs.map(((x, y)) => Vector { x, y }) }

// The width and height that the player gave it, whether or not there's room for them.
pub fn Blanket.given_size(self) -> (F64, F64) { @full_size else (@width, @height) }

// Whether the two have the same place, shape, size and angle, whatever sizes they remember.
pub fn Blanket.lies_like(self, other: Blanket) -> Bool {
  (@shape, @center, @width, @height) == (other.shape, other.center, other.width, other.height)
    and @degrees.floor_mod(360.0) == other.degrees.floor_mod(360.0)
}

// Where a position that's measured along the blanket's own width and height is on the lawn.
pub fn Blanket.on_lawn(self, offset: Vector) -> Vector { @center + offset.turned(@degrees) }

// The blanket is all that's within `corner_radius` of this polygon.
fn Blanket.core(self) -> Polygon {
  (across, down) = (@width / 2.0 - corner_radius, @height / 2.0 - corner_radius)
  Polygon {
    corners: @shape.corners().map(it => @on_lawn(Vector { x: it.x * across, y: it.y * down })),
  }
}

pub fn Blanket.outline(self) -> Outline {
  core = @core()
  facings = List.filled_by(core.corners.size, i => {
    (core.corner_after(i) - core.corners[i]).degrees() - 90.0
  })

  var hems = List<Hem>()
  for i, facing in facings {
    turn = (facings[(i + 1) % facings.size] - facing).floor_mod(360.0)
    parts = (turn / sharpest_turn).ceil().to_int_clamped(1, 12)
    for part in 0..parts {
      hems.push(hem_round(core.corner_after(i), facing + turn * F64(part) / F64(parts)))
    }
  }

  Outline { hems }
}

// The hem that faces this way and just clears a corner of the core.
fn hem_round(corner: Vector, facing: F64) -> Hem {
  // One step is left spare, so that rounding can't make the vector too long.
  exact = Vector.toward(facing) * F64(steps - 1)
  away = Vector { x: exact.x.round(), y: exact.y.round() }
  reach = (away.dot(corner) + corner_radius * away.length()).round()
  Hem {
    across: Component(whole(away.x)),
    down: Component(whole(away.y)),
    reach: Reach(whole(reach)),
  }
}

fn whole(number: F64) -> Int {
  number.to_int() else panic("a blanket's measurements are finite")
}

// How many times larger the blanket could be, at this angle, and still fit on the lawn. It's
// measured about the origin, so that rounding can't make it depend on where the blanket lies.
fn Blanket.headroom(self) -> F64 {
  bounds = Blanket { ..self, center: Vector {} }.core().bounds()
  min(
    (F64(lawn.width) - 2.0 * corner_radius) / (bounds.right - bounds.left),
    (F64(lawn.height) - 2.0 * corner_radius) / (bounds.bottom - bounds.top),
  )
}

// The same blanket, with its width and its height each as near to these as the lawn has room for.
// That becomes the size that it remembers.
pub fn Blanket.resized(self, width: F64, height: F64) -> Blanket {
  (across, down) = (max(width, min_side), max(height, min_side))
  var blanket = Blanket {
    ..self,
    width: min(@width, across),
    height: min(@height, down),
    full_size: none,
  }

  blanket.width = longest_fit(blanket.width, across, it => Blanket { ..blanket, width: it })
  blanket.height = longest_fit(blanket.height, down, it => Blanket { ..blanket, height: it })
  blanket
}

// The greatest length up to `wanted` at which a blanket fits, to within a unit.
fn longest_fit(present: F64, wanted: F64, with_length: fn(F64) -> Blanket) -> F64 {
  if with_length(wanted).headroom() >= 1.0 { return wanted }

  var fits = present, too_long = wanted
  while too_long - fits > 1.0 {
    between = (fits + too_long) / 2.0
    if with_length(between).headroom() >= 1.0 { fits = between } else { too_long = between }
  }

  fits
}

// The same blanket, slid back onto the lawn, at its full size or else made smaller until it fits.
// That way no overlap can be hidden past the edge of the picture.
pub fn Blanket.kept_on_lawn(self) -> Blanket {
  given = @given_size()
  (width, height) = (max(given.0, min_side), max(given.1, min_side))
  var blanket = Blanket { ..self, width, height, full_size: none }
  loop {
    scale = blanket.headroom()
    if scale >= 1.0 { break }
    blanket.full_size = (width, height)
    blanket.width = max((blanket.width * scale).ceil() - 1.0, min_side)
    blanket.height = max((blanket.height * scale).ceil() - 1.0, min_side)
  }

  bounds = blanket.core().bounds()
  (right, bottom) = (F64(lawn.width) - corner_radius, F64(lawn.height) - corner_radius)
  blanket.center.x += max(corner_radius - bounds.left, 0.0) + min(right - bounds.right, 0.0)
  blanket.center.y += max(corner_radius - bounds.top, 0.0) + min(bottom - bounds.bottom, 0.0)
  blanket
}

// Whether the player could have put it down like this: wholly on the lawn, and at the size that
// its angle and shape allow. Its numbers may be anything at all.
pub fn Blanket.is_well_laid(self) -> Bool {
  if not @is_within_limits() { return false }

  // Rounding can leave a blanket that was slid to the edge a hair beyond it.
  fitted = @kept_on_lawn()
  Blanket { ..fitted, center: @center } == self and (fitted.center - @center).length() < 1e-6
}

// No move comes near these limits, and a huge number would make the sums that fit it overflow.
fn Blanket.is_within_limits(self) -> Bool {
  (width, height) = @given_size()
  longest = F64(lawn.width + lawn.height)
  width <= longest and height <= longest and @degrees.abs() <= 720.0
}

// The same blanket in the same place, drawn as large as its angle and shape allow. It's none if it
// was given a size or an angle that no player could give it.
pub fn Blanket.drawn_in_place(self) -> Blanket? {
  if not @is_within_limits() { return none }

  drawn = Blanket { ..@kept_on_lawn(), center: @center }
  if drawn.given_size() == @given_size() { drawn } else { none }
}
