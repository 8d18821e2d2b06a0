import ./blanket { Blanket }
import ./samples { Sample, outlines_of, rectangle }
import ./seating { Seating }

fn seats_on(blanket: Outline, count: Int) -> List<Point> {
  find_seats([blanket], regions.find([blanket])[1], count)
}

test "a guest with room to spare sits in the middle" {
  seat = seats_on(rectangle(100.0, 100.0, 500.0, 300.0), 1)[0]
  expect seat.squared_distance(Point { x: 300, y: 200 }) < 64
}

test "a blanket that's just over four guests long and two wide seats eight" {
  expect seats_on(rectangle(100.0, 100.0, 274.0, 186.0), 20).size == 8
}

test "a round blanket seats nearly as many as the best packing would" {
  // At best, 19 guests fit in a circle of this size.
  expect seats_on(Blanket(:oval, (400.0, 300.0), (200.0, 200.0)).outline(), 30).size >= 15
}

test "every seat that's found is one that the rules accept" (samples: List<Sample>, few: u8) {
  outlines = outlines_of(samples)
  count = 1 + Int(few) % 6
  for region in regions.find(outlines) {
    var seating = Seating(outlines, List.filled(count, region.clubs))
    for guest, seat in find_seats(outlines, region, count) { expect seating.offer(guest, seat) }
  }
}

test "a seat is found wherever there's one with a little to spare" (
  samples: List<Sample>,
  x: u8,
  y: u8,
) {
  outlines = outlines_of(samples)
  for region in regions.find(outlines) {
    var fits = true
    for row in 0..3 {
      var trial = Seating(outlines, [region.clubs])
      fits = fits and trial.offer(0, Point { x: 60 + 3 * Int(x), y: 60 + 2 * Int(y) + row })
    }

    if fits { expect find_seats(outlines, region, 1).size == 1 }
  }
}
