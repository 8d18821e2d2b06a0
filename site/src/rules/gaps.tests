// The ground from `left` to `right` and from `top` to `bottom`, with sharp corners and no rounding.
fn box(left: Int, top: Int, right: Int, bottom: Int) -> Outline {
  Outline {
    hems: [(-1, 0, -left), (0, -1, -top), (1, 0, right), (0, 1, bottom)].map(
      ((x, y, reach)) => Hem {
        across: outline.Component(x * steps),
        down: outline.Component(y * steps),
        reach: outline.Reach(reach * steps),
      }
    ),
  }
}

fn find_on(blankets: [Outline], clubs: [Club]) -> Point? {
  find(Seating(blankets, []), Clubs.of(clubs))
}

test "a blanket that's exactly a guest's size has one seat, and a smaller one has none" {
  expect find_on([box(333, 217, 373, 257)], [0]) == Point { x: 353, y: 237 }
  expect find_on([box(333, 217, 372, 257)], [0]) is none
  expect find_on([box(333, 217, 373, 256)], [0]) is none
}

test "the last seat on the grass is found in the lawn's far corner" {
  expect find_on([box(0, 0, 859, 640), box(0, 0, 900, 599)], []) == Point { x: 880, y: 620 }
  expect find_on([box(0, 0, 860, 640), box(0, 0, 900, 599)], []) is none
}

test "a seat is found between two guests who leave just enough room" {
  for (second, wanted) in [(200, some(Point { x: 160, y: 120 })), (199, none)] {
    var seating = Seating([box(100, 100, 220, 140)], List.filled(2, Clubs.of([0])))
    expect seating.offer(0, Point { x: 120, y: 120 })
    expect seating.offer(1, Point { x: lawn.Coordinate(second), y: 120 })
    expect find(seating, Clubs.of([0])) == wanted
  }
}

expect find_on([box(0, 0, 900, 640)], [0, 1]) is none  // The second club has no blanket.
