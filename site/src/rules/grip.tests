import ./blanket { min_side }
import ./samples { Move, Sample, moved }

const rug = Blanket(:rectangle, (400.0, 300.0), (200.0, 100.0))

fn at(x: F64, y: F64) -> Vector { Vector { x, y } }

test "stretching a side leaves the opposite one where it was" {
  wider = pull(rug, :stretch(at(1.0, 0.0)), at(500.0, 300.0), at(560.0, 340.0))
  expect wider == Blanket(:rectangle, (430.0, 300.0), (260.0, 100.0))

  larger = pull(rug, :stretch(at(-1.0, -1.0)), at(300.0, 250.0), at(280.0, 210.0))
  expect larger == Blanket(:rectangle, (390.0, 280.0), (220.0, 140.0))
}

test "a turned blanket stretches along its own length" {
  upright = Blanket { ..rug, degrees: 90.0 }
  longer = pull(upright, :stretch(at(1.0, 0.0)), at(400.0, 400.0), at(400.0, 460.0))
  expect longer.width.is_near(260.0, 1e-9) and longer.height == 100.0
  expect (longer.center - at(400.0, 330.0)).length() < 1e-9
}

test "a side that's pulled past the opposite one stops at the smallest size" {
  narrow = pull(rug, :stretch(at(1.0, 0.0)), at(500.0, 300.0), at(100.0, 300.0))
  expect narrow == Blanket(:rectangle, (340.0, 300.0), (80.0, 100.0))
}

test "a blanket that's as wide as the lawn doesn't get shorter when it's made wider" {
  var blanket = Blanket { ..rug, height: 372.0 }
  for _ in 0..100 { blanket = nudged(blanket, :grow(at(16.0, 0.0))) }

  expect blanket.width.is_near(900.0, 1.0) and blanket.height == 372.0
}

test "a turned blanket doesn't get thinner when its end is pulled past the lawn's edge" {
  turned = Blanket(:rectangle, (260.0, 190.0), (240.0, 180.0), degrees: 60.0)
  longer = pull(turned, :stretch(at(1.0, 0.0)), at(320.0, 294.0), at(700.0, 630.0))
  expect longer.width > 600.0 and longer.height == 180.0
}

test "a blanket turns with the pointer, and settles when it's nearly square" {
  expect pull(rug, :turn, at(400.0, 200.0), at(500.0, 200.0)).degrees == 45.0
  expect pull(rug, :turn, at(400.0, 200.0), at(300.0, 303.0)).degrees == 270.0
}

test "a press takes the nearest handle, but never from the middle" {
  expect handle_near(rug, at(505.0, 302.0), 12.0) == Grip.stretch(at(1.0, 0.0))
  expect handle_near(rug, at(400.0, 206.0), 12.0) == Grip.turn
  expect handle_near(rug, at(520.0, 300.0), 12.0) is none
  expect handle_near(rug, at(400.0, 310.0), 60.0) is none
}

test "a press takes the selected blanket, unless a much smaller one is there too" {
  large = Blanket { ..rug, width: 600.0, height: 400.0 }
  layout: Layout = [large, rug, Blanket { ..rug, width: 240.0 }]
  expect blanket_at(layout, none, rug.center) == 1
  expect blanket_at(layout, 2, rug.center) == 2
  expect blanket_at(layout, 0, rug.center) == 1
  expect blanket_at(layout, 1, at(150.0, 300.0)) == 0
  expect blanket_at(layout, 1, at(20.0, 20.0)) is none
}

test "a press takes a drawn handle, or else a tag, or else a handle nearby, or else a blanket" {
  layout: Layout = [rug, Blanket { ..rug, center: at(600.0, 300.0) }]
  (right_dot, beside_it) = (Grip.stretch(at(1.0, 0.0)), at(514.0, 300.0))
  for (press, taken) in [
    (Press { at: at(505.0, 300.0), tag: 1, reach: 16.0 }, (Club(0), right_dot)),
    (Press { at: beside_it, tag: 1, reach: 16.0 }, (1, Grip.slide)),
    (Press { at: beside_it, tag: none, reach: 16.0 }, (0, right_dot)),
    (Press { at: beside_it, tag: none, reach: 12.0 }, (1, Grip.slide)),
  ] {
    expect taken_by(press, layout, 0, 1.0) == taken
  }

  expect taken_by(Press { at: at(20.0, 20.0), tag: none, reach: 16.0 }, layout, 0, 1.0) is none
}

test "every handle is in the picture" (sample: Sample) {
  for handle in handles(sample.loose().kept_on_lawn()) {
    expect handle.at.kept_on_lawn(0.0) == handle.at
  }
}

// Whether a length has gone toward the one that was asked for, and no further.
fn is_on_the_way(before: F64, after: F64, wanted: F64) -> Bool {
  min(before, wanted) - 1e-6 <= after <= max(before, wanted) + 1e-6
}

// A stretch may stop short only where the lawn has no room for two more units.
fn expect_resized(before: Blanket, after: Blanket, growth: Vector) {
  wanted = at(max(before.width + growth.x, min_side), max(before.height + growth.y, min_side))
  expect is_on_the_way(before.width, after.width, wanted.x)
  expect is_on_the_way(before.height, after.height, wanted.y)
  for (shortfall, larger) in [
    (wanted.x - after.width, Blanket { ..after, width: after.width + 2.0 }),
    (wanted.y - after.height, Blanket { ..after, height: after.height + 2.0 }),
  ] {
    fitted = larger.kept_on_lawn()
    expect shortfall < 1e-6 or fitted.width < larger.width or fitted.height < larger.height
  }
}

test "a key or a pull resizes a blanket only as it asks, and as far as there's room" (
  sample: Sample,
  x: u8,
  y: u8,
) {
  blanket = sample.loose().kept_on_lawn()
  to = at(F64(x) * 3.5, F64(y) * 2.5)
  for handle in handles(blanket) {
    :stretch(side) = handle.grip else continue
    along = (to - handle.at).turned(-blanket.degrees)
    growth = at(side.x * along.x, side.y * along.y)
    for resized in [pull(blanket, handle.grip, handle.at, to), nudged(blanket, :grow(growth))] {
      expect_resized(blanket, resized, growth)
      expect_resized(resized, pull(resized, :slide, resized.center, to), Vector {})
    }
  }
}

fn size_of(blanket: Blanket) -> (F64, F64) { (blanket.width, blanket.height) }

test "a blanket's size depends only on its last stretch, its angle and its shape" (
  sample: Sample,
  x: u8,
  y: u8,
  moves: List<Move>,
) {
  growth = at(400.0 - 3.0 * F64(x), 400.0 - 3.0 * F64(y))
  var given = nudged(sample.loose().kept_on_lawn(), :grow(growth))
  var blanket = given
  for move in moves {
    after = moved(blanket, move)
    if move is :stretch(_, _, _) and after != blanket { given = after }
    blanket = after

    // This one has no past, so it's smaller only if there's no room for it now.
    new = Blanket(blanket.shape, (450.0, 320.0), size_of(given), degrees: blanket.degrees)
    expect size_of(blanket) == size_of(new.kept_on_lawn())
  }

  turned_back = nudged(blanket, :turn(given.degrees - blanket.degrees))
  expect size_of(nudged(turned_back, :reshape(given.shape))) == size_of(given)
}

// In a corner of the lawn, one dot can lie over another, and hide some or all of it.
test "some part of each handle that shows takes it" (sample: Sample) {
  blanket = sample.loose().kept_on_lawn()
  drawn = handles(blanket)
  for zoom in [1.0, 1.7] {
    for i, handle in drawn {
      if drawn[i + 1..].any(above => (above.at - handle.at).length() < 1.0) { continue }
      rim = List.filled_by(24, n => Vector.toward(15.0 * F64(n)) * (handle.extent(zoom) - 0.1))
      expect rim.any(offset => handle_under(blanket, handle.at + offset, zoom) == handle.grip)
    }
  }
}

test "a dot that's drawn over the middle of its blanket is still taken" {
  cornered = Blanket(:triangle, (0.0, 0.0), (80.0, 201.0), degrees: 189.0).kept_on_lawn()
  expect handle_under(cornered, cornered.center, 1.7) == Grip.stretch(at(1.0, 0.0))
  expect handle_under(cornered, cornered.center, 1.0) is none
}
