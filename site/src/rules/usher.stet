// Looks for seats. Nothing here is trusted: a Seating checks each seat before it's taken, and
// gaps.stet finds any that are left over, so a mistake here could only pack the guests badly.
import ./clubs { Club, Clubs }
import ./lawn { Coordinate, Point, guest_radius }
import ./outline { Outline, steps }
import ./regions { Region }
import ./vector { Bounds, Vector }

// `margin` is how far a seat's middle keeps from any hem, `gap` how far it keeps from other seats,
// and `stride` how closely the ground is searched.
table Comfort | margin: Int       | gap: Int              | stride: Int {
  spacious    | guest_radius + 16 | 2 * guest_radius + 12 | 8
  cozy        | guest_radius + 5  | 2 * guest_radius + 3  | 5
  squeezed    | guest_radius      | 2 * guest_radius      | 3
}

const sweeps = 8

// Up to `count` seats in a region. People gather in the middle if they can. If that leaves anyone
// out, they're packed in from one side, which usually fits more.
pub fn find_seats(blankets: [Outline], region: Region, count: Int) -> List<Point> {
  var best = List<Point>()
  for comfort in Comfort.all {
    spots = free_spots(blankets, region, comfort)
    if spots.is_empty() { continue }

    middle = vector.average(spots.map(spot => Vector.at(spot)))
    tries = if comfort == :squeezed { 1 + sweeps } else { 1 }
    for attempt in 0..tries {
      // The sweeps are a little askew, so that a straight hem is filled from one end.
      order: Order = if attempt == 0 {
        :around(middle)
      } else {
        :along(Vector.toward(45.0 * F64(attempt) + 1.0))
      }

      seats = fill(spots, order, comfort.gap, count)
      if seats.size == count { return seats }
      if seats.size > best.size { best = seats }
    }
  }

  best
}

type Order = around(Vector) | along(Vector)

fn Order.rank(self, spot: Point) -> F64 {
  match self {
    :around(middle) => (Vector.at(spot) - middle).length()
    :along(direction) => Vector.at(spot).dot(direction)
  }
}

// Keeps taking the first spot that's left, and giving up those that are too close to it.
fn fill(spots: [Point], order: Order, gap: Int, count: Int) -> List<Point> {
  var left: List<Point> = spots, seats = List<Point>()
  while seats.size < count {
    seat = left.min_by(spot => order.rank(spot)) else break
    left.retain(spot => spot.squared_distance(seat) >= gap * gap)
    seats.push(seat)
  }

  seats
}

// A run of whole values of x in one row, with both ends included.
data Span { from: F64, to: F64 }

fn Span.is_empty(self) -> Bool { @from > @to }

fn free_spots(blankets: [Outline], region: Region, comfort: Comfort) -> List<Point> {
  bounds = Bounds.around(region.pieces.flat_map(piece => piece.corners))
  top = bounds.top.round().to_int_clamped(0, lawn.height) + comfort.margin
  bottom = bounds.bottom.round().to_int_clamped(0, lawn.height) - comfort.margin

  var spots = List<Point>()
  for row in top..bottom + 1 by comfort.stride {
    y = Coordinate(row)
    for span in free_spans(blankets, region.clubs, F64(y), F64(comfort.margin)) {
      (from, to) = (span.from.to_int_clamped(0, lawn.width), span.to.to_int_clamped(0, lawn.width))
      for x in from..to by comfort.stride { spots.push(Point { x: Coordinate(x), y }) }
      spots.push(Point { x: Coordinate(to), y })
    }
  }

  spots
}

// The parts of a row that are well inside these clubs' blankets and well outside the rest.
fn free_spans(blankets: [Outline], clubs: Clubs, y: F64, margin: F64) -> List<Span> {
  var spans: List<Span> = [Span { from: margin, to: F64(lawn.width) - margin }]
  for club, blanket in blankets {
    if clubs.has(Club(club)) {
      inner = span_within(blanket, y, -margin)
      spans =
        spans.map(span => Span { from: max(span.from, inner.from), to: min(span.to, inner.to) })
    } else {
      outer = span_within(blanket, y, margin)
      if not outer.is_empty() { spans = spans.flat_map(span => span.around(outer)) }
    }

    spans.retain(span => not span.is_empty())
    if spans.is_empty() { break }
  }

  spans
}

// What's left on each side of a hole, either of which may be empty.
fn Span.around(self, hole: Span) -> List<Span> {
  [
    Span { from: @from, to: min(@to, hole.from - 1.0) },
    Span { from: max(@from, hole.to + 1.0), to: @to },
  ]
}

// The part of a row that a blanket would cover if each hem were moved out by `growth`.
fn span_within(blanket: Outline, y: F64, growth: F64) -> Span {
  var from = 0.0, to = F64(lawn.width)
  for hem in blanket.hems {
    room = F64(hem.reach) + growth * F64(steps) - F64(hem.down) * y
    if hem.across > 0 {
      to = min(to, room / F64(hem.across))
    } else if hem.across < 0 {
      from = max(from, room / F64(hem.across))
    } else if room < 0.0 {
      return Span { from: 1.0, to: 0.0 }
    }
  }

  Span { from: from.ceil(), to: to.floor() }
}
