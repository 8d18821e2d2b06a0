import math { pi }
import ./lawn { Coordinate, Point }
import ./ruler
import ./samples { Sample }

fn area(blanket: Blanket) -> F64 { Polygon.of(blanket.outline()).area() }

test "each shape has the area that geometry gives it" {
  shares = [
    (Shape.rectangle, 1.0),
    (:oval, pi / 4.0),
    (:triangle, 0.5),
    (:hexagon, 0.75),
    (:half_moon, pi / 4.0),
  ]
  for (shape, share) in shares {
    // Rounding the corners makes a shape a little plumper.
    found = area(Blanket(shape, (450.0, 320.0), (500.0, 300.0), degrees: 20.0))
    expect (found / (500.0 * 300.0)).is_near(share, 0.02)
  }
}

test "a blanket turns clockwise about its center" {
  outline = Blanket(:rectangle, (400.0, 300.0), (400.0, 80.0), degrees: 45.0).outline()
  expect outline.covers(Point { x: 530, y: 430 }) and outline.covers(Point { x: 270, y: 170 })
  expect not outline.covers(Point { x: 530, y: 170 })
    and not outline.covers(Point { x: 550, y: 450 })
}

test "a guest can sit close to the tip of a sharp triangle" {
  outline = Blanket(:triangle, (400.0, 350.0), (80.0, 500.0)).outline()
  expect outline.covers(Point { x: 400, y: 101 })
  expect outline.misses_guest(Point { x: 400, y: 78 })
}

// That nobody waits beside a gap is proved by the hems, so they mustn't ask for much more room than
// a ruler would. They're furthest from it round a corner.
test "a guest with a unit to spare is never refused, even by a corner" (sample: Sample) {
  outline = sample.loose().kept_on_lawn().outline()
  edge = Polygon.of(outline).corners
  corners = edge.map(corner => (corner.x, corner.y))
  for corner in edge {
    for degrees in 0..360 by 15 {
      near = corner + Vector.toward(F64(degrees)) * 22.0
      seat = Point { x: Coordinate(whole(near.x.round())), y: Coordinate(whole(near.y.round())) }
      depth = ruler.depth((F64(seat.x), F64(seat.y)), corners)
      if depth >= ruler.radius + 1.0 { expect outline.holds_guest(seat) }
      if depth <= -ruler.radius - 1.0 and seat.is_well_inside() {
        expect outline.misses_guest(seat)
      }
    }
  }
}

test "the smallest blanket holds a guest" {
  for shape in Shape.all {
    outline = Blanket(shape, (400.0, 300.0), (min_side, min_side)).outline()
    expect outline.holds_guest(Point { x: 400, y: 310 })
  }
}

test "a blanket that's on the lawn is left alone, and one that isn't is slid back" {
  blanket = Blanket(:rectangle, (200.0, 200.0), (300.0, 100.0))
  expect blanket.kept_on_lawn() == blanket

  strayed = Blanket { ..blanket, center: Vector { x: -50.0, y: 700.0 } }
  expect strayed.kept_on_lawn() == Blanket { ..blanket, center: Vector { x: 150.0, y: 590.0 } }
}

test "any blanket ends up on the lawn, and isn't too small" (sample: Sample) {
  blanket = sample.loose().kept_on_lawn()
  expect blanket.width >= min_side and blanket.height >= min_side
  for corner in blanket.core().corners {
    expect (corner.kept_on_lawn(corner_radius) - corner).length() < 1e-6
  }
}
