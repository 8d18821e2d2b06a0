// Measures a picnic from its blankets' corners, as a person with a ruler would. It takes nothing
// from the rules' code, not even their numbers.

pub type Spot = (F64, F64)

// A convex shape, with its corners in clockwise order.
pub type Corners = List<Spot>

pub const radius = 20.0

pub fn distance(a: Spot, b: Spot) -> F64 {
  ((a.0 - b.0) * (a.0 - b.0) + (a.1 - b.1) * (a.1 - b.1)).sqrt()
}

// How far a spot is inside a shape's edge, which is negative if it's outside.
pub fn depth(spot: Spot, shape: [Spot]) -> F64 {
  var nearest = F64.infinity(), winding = 0
  for i, from in shape {
    to = shape[(i + 1) % shape.size]
    if to == from { continue }

    (dx, dy) = (to.0 - from.0, to.1 - from.1)
    along =
      (((spot.0 - from.0) * dx + (spot.1 - from.1) * dy) / (dx * dx + dy * dy)).clamp(0.0, 1.0)
    nearest = min(nearest, distance(spot, (from.0 + along * dx, from.1 + along * dy)))
    if (from.1 <= spot.1) != (to.1 <= spot.1) and from.0 + (spot.1 - from.1) / dy * dx > spot.0 {
      winding += 1
    }
  }

  if winding % 2 == 1 { nearest } else { -nearest }
}

// How far a spot is inside the ground that's under just these clubs' blankets.
pub fn depth_in(clubs: [Int], spot: Spot, blankets: [Corners]) -> F64 {
  var least = min(min(spot.0, 900.0 - spot.0), min(spot.1, 640.0 - spot.1))
  for club, blanket in blankets {
    least = min(least, depth(spot, blanket) * if clubs.has(club) { 1.0 } else { -1.0 })
  }

  least
}

// A spot where one more member of these clubs could sit with a unit to spare all round. One that
// has two to spare is never missed.
pub fn plain_gap(clubs: [Int], blankets: [Corners], seated: [Spot]) -> Spot? {
  var squares: List<(Spot, F64)> = [((450.0, 320.0), 512.0)]
  loop {
    (middle, reach) = try squares.pop()
    var spare = depth_in(clubs, middle, blankets) - radius
    for guest in seated { spare = min(spare, distance(guest, middle) - 2.0 * radius) }
    if spare >= 1.0 { return middle }

    // A step of one unit gains at most one unit of room.
    if spare + reach * 1.42 < 2.0 { continue }
    half = reach / 2.0
    for (x, y) in [(-half, -half), (half, -half), (-half, half), (half, half)] {
      squares.push(((middle.0 + x, middle.1 + y), half))
    }
  }
}

fn strip(height: F64) -> Corners {
  [(100.0, 100.0), (400.0, 100.0), (400.0, 100.0 + height), (100.0, 100.0 + height)]
}

expect depth((130.0, 110.0), strip(50.0)) == 10.0 and depth((97.0, 96.0), strip(50.0)) == -5.0

test "the ruler sees a gap with two units to spare, unless someone is in it" {
  expect plain_gap([0], [strip(44.0)], []) is not none and plain_gap([0], [strip(41.0)], []) is none

  row = List.filled_by(5, i => (120.0 + 65.0 * F64(i), 122.0))
  expect plain_gap([0], [strip(44.0)], row) is none
  expect plain_gap([0], [strip(44.0)], row[..4]) is some(spot) and spot.0 > 355.0
}
