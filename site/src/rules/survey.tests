import random
import ./clubs { Club }
import ./polygon { Polygon }
import ./ruler
import ./samples { rectangle, tangled }

// Two blankets, of which the second begins at `left`, and the first ends at 400.
fn survey(left: F64, guests: [List<Club>]) -> Survey {
  blankets = [rectangle(100.0, 100.0, 400.0, 200.0), rectangle(left, 90.0, 700.0, 300.0)]
  Survey(blankets, guests.map(clubs => Clubs.of(clubs)))
}

fn Survey.report(self) -> List<Text> {
  @patches.map(
    it => "{it.clubs.list().map(club => "{club}").join("+")} {it.seated}/{it.invited} {it.verdict.name}"
  )
}

const five: List<List<Club>> = [[0, 1], [0], [0, 1], [1], [0, 1]]

test "an overlap is missing, then crowded, and then roomy as it grows" {
  expect survey(450.0, five).report() == ["0+1 0/3 missing", "0 1/1 roomy", "1 1/1 roomy"]
  expect survey(390.0, five).report()[0] == "0+1 0/3 crowded"
  expect survey(355.0, five).report()[0] == "0+1 2/3 crowded"
  expect survey(300.0, five).report()[0] == "0+1 3/3 roomy"
  expect survey(300.0, five).is_perfect() and not survey(355.0, five).is_everyone_seated()
}

test "a long thin region is crowded, though its area would be enough" {
  thin = Survey(
    [rectangle(0.0, 0.0, 900.0, 300.0), rectangle(0.0, 265.0, 900.0, 600.0)],
    [Clubs.of([0, 1])],
  )
  expect thin.region_of(Clubs.of([0, 1])) is some(region) and region.area() > 30_000.0
  expect thin.report()[0] == "0+1 0/1 crowded"
}

// This strip lies between two of the usher's rows, and was once called crowded with nobody on it.
test "a strip that's only just wide enough is filled" {
  blankets = [rectangle(100.0, 100.0, 400.0, 301.5), rectangle(110.0, 50.0, 500.0, 259.5)]
  expect Survey(blankets, List.filled(7, Clubs.of([0]))).report()[0] == "0 7/7 roomy"
  expect Survey(blankets, List.filled(8, Clubs.of([0]))).report()[0] == "0 7/8 crowded"
}

test "a guest with room to spare is given the usher's seat, and not the first gap" {
  seat = Survey([rectangle(100.0, 100.0, 500.0, 300.0)], [Clubs.of([0])]).seating.seats[0]
  expect seat is some(at) and at.squared_distance(Point { x: 300, y: 200 }) < 64
}

test "a region that nobody belongs in is reported, but the grass isn't" {
  untidy = survey(300.0, [[0], [1]])
  expect untidy.report() == ["0 1/1 roomy", "1 1/1 roomy", "0+1 0/0 nobodys"]
  expect untidy.is_everyone_seated() and untidy.nobodys_count() == 1 and not untidy.is_perfect()
}

test "a guest who's in no club sits on the grass" {
  expect survey(450.0, [[], [0], [1]]).report() == [" 1/1 roomy", "0 1/1 roomy", "1 1/1 roomy"]
}

expect survey(450.0, []).report() == ["0 0/0 nobodys", "1 0/0 nobodys"]

// The proofs measure from hems, and this measures from the edges that the hems make. They differ
// near a blanket's corner, where no one hem may run between it and a guest who's clear of it.
test "by a ruler, each seat is sound, and no plain gap is left for anyone who waits" (seed: u32) {
  var rng = random.new(Int(seed))
  blankets = tangled(edit rng)
  found = regions.find(blankets)
  guests = List.filled_by(40, _ => found[rng.below(found.size)].clubs)
  judged = Survey(blankets, guests)

  edges = blankets.map(blanket => Polygon.of(blanket).corners.map(it => (it.x, it.y)))
  spots = judged.seating.seats.map(seat => seat.map(it => (F64(it.x), F64(it.y))))
  for guest, spot in spots {
    if spot is some(at) {
      expect ruler.depth_in(members(guests[guest]), at, edges) >= ruler.radius
    }
  }

  for patch in judged.patches.filter(it => it.verdict is :crowded | :missing) {
    expect ruler.plain_gap(members(patch.clubs), edges, spots.filter_map(it => it)) is none
  }
}

fn members(clubs: Clubs) -> List<Int> { clubs.list().map(club => Int(club)) }
