import ./samples { rectangle }

// The blankets overlap from x = 300 to 400.
fn picnic_of(guests: [List<Club>]) -> Seating {
  blankets: List<Outline> = [
    rectangle(100.0, 100.0, 400.0, 300.0), rectangle(300.0, 100.0, 600.0, 300.0),
  ]
  Seating(blankets, guests.map(clubs => Clubs.of(clubs)))
}

fn at(x: lawn.Coordinate) -> Point { Point { x, y: 200 } }

fn accepts(clubs: List<Club>, x: lawn.Coordinate) -> Bool {
  var seating = picnic_of([clubs])
  seating.offer(0, at(x))
}

test "a guest needs all of their blankets, and no others" {
  expect accepts([0], 200) and not accepts([0], 350) and not accepts([0], 500)
  expect accepts([0, 1], 350) and not accepts([0, 1], 200) and not accepts([0, 1], 700)
  expect accepts([], 700) and not accepts([], 200)
}

test "a guest can't hang over a hem, or over the edge of the lawn" {
  expect accepts([0], 279) and not accepts([0], 281)
  expect accepts([0, 1], 321) and not accepts([0, 1], 319)
  expect accepts([], 880) and not accepts([], 881)
}

expect not accepts([0, 2], 200)  // The third club has no blanket.

test "guests can sit side by side, but not on each other" {
  var seating = picnic_of([[0], [0]])
  expect seating.offer(0, at(200))
  expect not seating.offer(1, at(239))
  expect seating.offer(1, at(240))
}

test "those without a seat queue in order, with no gaps" {
  var seating = picnic_of([[0], [1], [0]])
  seating.offer(1, at(500))
  expect seating.places() == [:waiting(0), :seated(at(500)), :waiting(1)]
  expect seating.seated_count() == 1 and seating.waiting_count() == 2
}
