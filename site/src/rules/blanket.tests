import math { pi }
import ./lawn { Point }
import ./samples { Sample }

fn area(blanket: Blanket) -> F64 { Polygon.of(blanket.outline()).area() }

test "each shape has the area that geometry gives it" {
  shares = [
    (Shape.rectangle, 1.0),
    (:oval, pi / 4.0),
    (:triangle, 0.5),
    (:hexagon, 0.75),
    (:half_moon, pi / 4.0),
  ]
  for (shape, share) in shares {
    // Rounding the corners makes a shape a little plumper.
    found = area(Blanket(shape, (450.0, 320.0), (500.0, 300.0), degrees: 20.0))
    expect (found / (500.0 * 300.0)).is_near(share, 0.02)
  }
}

test "a blanket turns clockwise about its center" {
  outline = Blanket(:rectangle, (400.0, 300.0), (400.0, 80.0), degrees: 45.0).outline()
  expect outline.covers(Point { x: 530, y: 430 }) and outline.covers(Point { x: 270, y: 170 })
  expect not outline.covers(Point { x: 530, y: 170 })
    and not outline.covers(Point { x: 550, y: 450 })
}

test "a guest can sit close to the tip of a sharp triangle" {
  outline = Blanket(:triangle, (400.0, 350.0), (80.0, 500.0)).outline()
  expect outline.covers(Point { x: 400, y: 101 })
  expect outline.misses_guest(Point { x: 400, y: 78 })
}

test "the smallest blanket holds a guest" {
  for shape in Shape.all {
    outline = Blanket(shape, (400.0, 300.0), (min_side, min_side)).outline()
    expect outline.holds_guest(Point { x: 400, y: 310 })
  }
}

test "a blanket that's on the lawn is left alone, and one that isn't is slid back" {
  blanket = Blanket(:rectangle, (200.0, 200.0), (300.0, 100.0))
  expect blanket.kept_on_lawn() == blanket

  strayed = Blanket { ..blanket, center: Vector { x: -50.0, y: 700.0 } }
  expect strayed.kept_on_lawn() == Blanket { ..blanket, center: Vector { x: 150.0, y: 590.0 } }
}

test "any blanket ends up on the lawn, and isn't too small" (sample: Sample) {
  blanket = sample.loose().kept_on_lawn()
  expect blanket.width >= min_side and blanket.height >= min_side
  for corner in blanket.core().corners {
    expect (corner.kept_on_lawn(corner_radius) - corner).length() < 1e-6
  }
}
