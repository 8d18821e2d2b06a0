// Layouts that seat any list of up to four clubs. Two clubs divide the lawn into rows, and the
// other two into columns, so each mix of clubs has a cell. A row is as tall as its fullest cell
// needs.
import ./blanket { Blanket }
import ./clubs { Club, Clubs }
import ./lawn
import ./picnic { Layout, max_guests }

pub const most_clubs = 4

// A line of five guests fits across a quarter of the lawn.
const guests_in_line = 5
const line_height = 45

// This makes a row of one line as tall as the smallest blanket.
const row_padding = 35

// The layout for each way of giving the clubs to the rows and columns. They differ in how many
// patches are nobody's.
pub fn layouts(club_count: Int, guests: [Clubs]) -> List<Layout> {
  require club_count <= most_clubs, guests.size <= max_guests

  var found = List<Layout>()
  for a in 0..most_clubs {
    for b in 0..most_clubs {
      for c in 0..most_clubs {
        if a == b or a == c or b == c { continue }
        for d in 0..most_clubs {
          if not [a, b, c].has(d) { found.push(layout(club_count, guests, (a, b), (c, d))) }
        }
      }
    }
  }

  found
}

// In this order, each club's two bands are side by side, so that one blanket can cover both.
table band(is_in_first: Bool, is_in_second: Bool) -> Int {
  false | false => 0
  true  | false => 1
  true  | true  => 2
  false | true  => 3
}

data Cell { clubs: Clubs, row: Int, column: Int, guests: Int }

fn layout(club_count: Int, guests: [Clubs], down: (Club, Club), across: (Club, Club)) -> Layout {
  cells = Set.of(guests).keys().map(clubs => Cell {
    clubs,
    row: band(clubs.has(down.0), clubs.has(down.1)),
    column: band(clubs.has(across.0), clubs.has(across.1)),
    guests: guests.count(other => other == clubs),
  })

  heights = List.filled_by(4, row => {
    row_height(cells.filter(cell => cell.row == row).map(cell => cell.guests).max() else 0)
  })

  widths = List.filled_by(4, column => {
    if cells.any(cell => cell.column == column) { lawn.width / 4 } else { 0 }
  })

  Layout(List.filled_by(club_count, club => {
    own = cells.filter(cell => cell.clubs.has(Club(club)))
    (x, width) = span(widths, own.map(cell => cell.column), lawn.width)
    (y, height) = span(heights, own.map(cell => cell.row), lawn.height)
    Blanket(:rectangle, (x, y), (width, height))
  }))
}

fn row_height(fullest: Int) -> Int {
  if fullest == 0 { 0 } else { line_height * fullest.ceil_div(guests_in_line) + row_padding }
}

// However the guests are shared out, the four rows fit on the lawn.
pub proof fn rows_fit(a: Size, b: Size, c: Size, d: Size) {
  require a + b + c + d <= max_guests
  claim row_height(a) + row_height(b) + row_height(c) + row_height(d) <= lawn.height
}

// The middle and the length of a blanket that covers these bands, with the grid centered on a side.
fn span(lengths: [Int], bands: [Int], side: Int) -> (F64, F64) {
  (some(first), some(last)) = (bands.min(), bands.max()) else panic("every club has a member")
  from = (side - lengths.sum()) / 2 + lengths[..first].sum()
  length = lengths[first..last + 1].sum()
  (F64(from) + F64(length) / 2.0, F64(length))
}
