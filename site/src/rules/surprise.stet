// Makes up a picnic by working backward. It throws some blankets on the lawn, and then invites
// guests to suit the regions, so there's always a perfect layout.
import random { Rng }
import ./blanket { Blanket, Shape }
import ./outline { Outline }
import ./picnic { Layout, Party, Picnic, invite, max_guests, spread_out }
import ./regions { Region }
import ./usher

pub const seed_count = 1_000_000
pub type Seed = Int where 0 <= it < seed_count

const club_counts = [3, 4, 4, 5]
const tries = 30
const throws = 60
const largest_party = 4

const club_names: List<Text> = [
  "Archers", "Bell ringers", "Bowlers", "Brass band", "Chess", "Choir", "Divers", "Fencers",
  "Foragers", "Gamers", "Kite fliers", "Magicians", "Painters", "Skaters", "Swimmers", "Tango",
  "Weavers", "Yodelers",
]

pub fn picnic_for(seed: Seed) -> Picnic {
  // The page is frozen meanwhile, so however unlucky the seed, the search has to give up in time.
  claim good_throw.calls.size <= 30

  var rng = random.new(seed)
  layout = tangle(club_counts[rng.below(club_counts.size)], edit rng)
  spaces = spaces_in(layout)
  most = min(largest_party, max_guests / spaces.size)

  // A seat is left spare in each region, so that the player needn't be exact.
  parties = spaces.map(space => Party { ..space, size: 1 + rng.below(min(space.size - 1, most)) })
  Picnic {
    title: "Surprise picnic no. {seed}",
    story: "Nobody planned this one, but it does have a perfect layout.",
    club_names: rng.sample(club_names, layout.size),
    guests: invite(parties.sorted_by(party => party.clubs.list().size)),
    seconds: 30 * (parties.size + 1),
    start: spread_out(layout.map(blanket => blanket.shape)),
    perfect_layout: Layout(layout),
  }
}

// If the next blanket won't go anywhere, the last one is taken up again. If the tries run out, the
// picnic makes do with the most blankets that were ever down.
fn tangle(count: Int, edit rng: Rng) -> List<Blanket> {
  var laid = List<Blanket>(), best = List<Blanket>()
  for _ in 0..tries {
    if good_throw(laid, edit rng) is some(blanket) { laid.push(blanket) } else { _ = laid.pop() }
    if laid.size > best.size { best = laid }
    if best.size == count { break }
  }

  best
}

// A blanket that makes a few new regions, and leaves at least two seats in every region.
fn good_throw(laid: [Blanket], edit rng: Rng) -> Blanket? {
  claim thrown.calls.size <= 60

  shape = Shape.all[rng.below(Shape.all.size)]
  outlines = laid.map(blanket => blanket.outline())
  wanted = covered_regions(outlines).size + min(laid.size + 1, 2 + rng.below(2))
  for _ in 0..throws {
    blanket = thrown(shape, edit rng)
    if makes_room(copy outlines + [blanket.outline()], wanted) { return blanket }
  }

  none
}

// Most throws fail, and the smallest region is both the likeliest to and the quickest to search.
fn makes_room(outlines: [Outline], wanted: Int) -> Bool {
  found = covered_regions(outlines).sorted_by(region => region.area())
  found.size >= wanted and found.all(region => usher.find_seats(outlines, region, 2).size == 2)
}

fn covered_regions(outlines: [Outline]) -> List<Region> {
  regions.find(outlines).filter(region => not region.clubs.is_empty())
}

fn thrown(shape: Shape, edit rng: Rng) -> Blanket {
  at = (F64(200 + rng.below(500)), F64(160 + rng.below(320)))
  size = (F64(280 + rng.below(380)), F64(150 + rng.below(200)))
  Blanket(shape, at, size, degrees: F64(15 * rng.below(24))).kept_on_lawn()
}

// For each region but the grass, the party that would fill it, up to one more than is ever invited.
fn spaces_in(blankets: [Blanket]) -> List<Party> {
  outlines = blankets.map(blanket => blanket.outline())
  covered_regions(outlines).map(region => Party {
    size: usher.find_seats(outlines, region, largest_party + 1).size,
    clubs: region.clubs,
  })
}

test "a surprise needs solving, and can be solved perfectly" (seed: Seed) {
  set_time_limit(240s)
  surprise = picnic_for(seed)
  expect surprise.club_names.size >= 3 and surprise.guests.size <= max_guests
  expect not surprise.survey(surprise.start).is_everyone_seated()
  expect surprise.perfect_layout is some(layout) and surprise.survey(layout).is_perfect()
}

// An earlier version ran out of throws for this seed, and settled for two clubs.
expect picnic_for(922_445).club_names.size >= 3

// These are some of the seeds whose blankets are hardest to place. The test's time limit is the
// check, so don't raise it.
test "unlucky seeds don't keep the player waiting" {
  for seed in [943_381, 857_577, 780_850, 144_724, 984_045, 67_706, 656_981] {
    surprise = picnic_for(seed)
    expect surprise.club_names.size >= 3
    expect surprise.perfect_layout is some(layout) and surprise.survey(layout).is_perfect()
  }
}
