// The ground from x = 100 to 300, however far up or down.
const strip = Outline {
  hems: [
    Hem { across: -steps, down: 0, reach: -100 * steps },
    Hem { across: steps, down: 0, reach: 300 * steps },
  ],
}

fn at(x: lawn.Coordinate) -> Point { Point { x, y: 50 } }

expect strip.covers(at(100)) and strip.covers(at(300))
expect not strip.covers(at(99)) and not strip.covers(at(301))

test "a guest who straddles a hem is neither on the blanket nor off it" {
  expect strip.holds_guest(at(280)) and not strip.holds_guest(at(281))
  expect strip.misses_guest(at(321)) and not strip.misses_guest(at(320))
}
