// A blanket as the search bends it. It's a few units less exact than an outline, and far quicker to
// measure and to change. Nothing here is trusted, since a survey judges each layout that's
// proposed.
import ./blanket { Blanket, Shape, corner_radius, min_side }
import ./lawn
import ./vector { Vector }

// A change to a sketch, or a pull toward one. All are in the lawn's units, so a turn is measured by
// how far it carries the hem.
pub data Change { center: Vector = Vector {}, half: Vector = Vector {}, turn: F64 = 0.0 }
pub Change is vector

pub fn Change.squared(self) -> F64 { @center.dot(@center) + @half.dot(@half) + @turn * @turn }

// A straight side, measured along the sketch's own width and height.
data Side { outward: Vector, reach: F64 }

// As with a blanket, it's all that's within `corner_radius` of a polygon, which reaches `half` each
// way. Every shape is the same on the left as on the right, so `sides` leaves out the left.
pub type Sketch {
  pub readonly shape: Shape,
  center: Vector,
  half: Vector,
  degrees: F64,
  heading: Vector,
  sides: List<Side> = [],
}

const least_half = min_side / 2.0 - corner_radius

// The gap that's left at the edge of the lawn, so that rounding needn't move the blanket.
const verge = 2.0

// A curve makes do with every other corner.
const corners: List<List<Vector>> = Shape.all.map(shape => {
  all = shape.corners()
  if all.size > 6 { all.chunks(2).map(pair => pair[0]) } else { all }
})

// About a hundred points round each shape, with all of its corners among them.
const rims: List<List<Vector>> = corners.map(around => {
  var points = List<Vector>()
  for i, from in around {
    side = around[(i + 1) % around.size] - from
    parts = (side.length() * 12.0).ceil().to_int_clamped(1, 100)
    for part in 0..parts { points.push(from + side * (F64(part) / F64(parts))) }
  }

  points
})

pub fn Sketch.of(blanket: Blanket) -> Sketch {
  var sketch = Sketch {
    shape: blanket.shape,
    center: blanket.center,
    half: Vector {
      x: blanket.width / 2.0 - corner_radius,
      y: blanket.height / 2.0 - corner_radius,
    },
    degrees: blanket.degrees,
    heading: Vector {},
  }

  sketch.change(Change {})
  sketch
}

// The numbers are round, so that a key and its opposite bring the blanket back exactly.
pub fn Sketch.blanket(self) -> Blanket {
  at = (@center.x.round(), @center.y.round())
  size = ((2.0 * (@half.x + corner_radius)).round(), (2.0 * (@half.y + corner_radius)).round())
  degrees = ((@degrees * 8.0).round() / 8.0).floor_mod(360.0)
  Blanket { ..Blanket(@shape, at, size, degrees: degrees).kept_on_lawn(), full_size: none }
}

fn Sketch.turned(self, own: Vector) -> Vector {
  Vector { x: own.x * @heading.x - own.y * @heading.y, y: own.x * @heading.y + own.y * @heading.x }
}

fn Sketch.unturned(self, on_lawn: Vector) -> Vector {
  Vector { x: @heading.dot(on_lawn), y: @heading.cross(on_lawn) }
}

fn Sketch.stretched(self, unit: Vector) -> Vector {
  Vector { x: unit.x * @half.x, y: unit.y * @half.y }
}

// About how far the hem is from the middle.
fn Sketch.arm(self) -> F64 { 0.7 * @half.length() }

// How far a position is outside the nearest hem, which is negative if it's inside.
pub data Gap { size: F64, outward: Vector }

pub fn Sketch.gap_to(self, at: Vector) -> Gap {
  own = @unturned(at - @center)
  mirrored = Vector { x: own.x.abs(), y: own.y }
  var furthest = -F64.infinity(), outward = Vector {}
  for side in @sides {
    past = side.outward.dot(mirrored) - side.reach
    if past > furthest { (furthest, outward) = (past, side.outward) }
  }

  Gap {
    size: furthest - corner_radius,
    outward: @turned(Vector { x: outward.x.copysign(own.x), y: outward.y }),
  }
}

pub fn Sketch.rim_size(self) -> Size { rims[Int(@shape)].size }

// One of the points along the hem. The numbers go round and round.
pub fn Sketch.on_hem(self, number: Size) -> Vector {
  on_core = @center + @turned(@stretched(rims[Int(@shape)][number % @rim_size()]))
  on_core + @gap_to(on_core).outward * corner_radius
}

// What comes of pulling the cloth that's at this position.
pub fn Sketch.pulled(self, at: Vector, force: Vector) -> Change {
  (own, along) = (@unturned(at - @center), @unturned(force))
  Change {
    center: force,
    half: Vector { x: along.x * own.x / @half.x, y: along.y * own.y / @half.y },
    turn: own.cross(along) / @arm(),
  }
}

// Each edge of the lawn, as the way out and how far that is from the lawn's corner.
const fences = [
  Side { outward: Vector { x: -1.0 }, reach: 0.0 },
  Side { outward: Vector { y: -1.0 }, reach: 0.0 },
  Side { outward: Vector { x: 1.0 }, reach: F64(lawn.width) },
  Side { outward: Vector { y: 1.0 }, reach: F64(lawn.height) },
]

pub fn Sketch.change(edit self, change: Change) {
  @apply(change)

  // Pushing one corner back can bring another out.
  for _ in 0..8 {
    if not @push_back() { break }
  }

  @sides.clear()
  around = corners[Int(@shape)]
  for i, corner in around {
    along = @stretched(around[(i + 1) % around.size] - corner)
    if along.y < -1e-6 { continue }
    outward = Vector { x: along.y, y: -along.x } / along.length()
    @sides.push(Side { outward, reach: outward.dot(@stretched(corner)) })
  }
}

// Slides, shrinks and turns it away from each edge that it crosses, and returns whether it did any.
fn Sketch.push_back(edit self) -> Bool {
  var has_moved = false
  for fence in fences {
    corner = @furthest_toward(fence.outward)
    past = corner.dot(fence.outward) + corner_radius + verge - fence.reach
    if past < 0.5 { continue }

    back = @pulled(corner, fence.outward * -1.0)
    @apply(back * (past / back.squared()))
    has_moved = true
  }

  has_moved
}

fn Sketch.apply(edit self, change: Change) {
  @degrees += (change.turn / @arm()).to_degrees()
  @heading = Vector.toward(@degrees)
  @center += change.center
  @half = Vector {
    x: max(@half.x + change.half.x, least_half),
    y: max(@half.y + change.half.y, least_half),
  }
}

fn Sketch.furthest_toward(self, direction: Vector) -> Vector {
  toward = @stretched(@unturned(direction))
  var furthest = Vector {}
  for corner in corners[Int(@shape)] {
    if corner.dot(toward) > furthest.dot(toward) { furthest = corner }
  }

  @center + @turned(@stretched(furthest))
}
