// A layout in the making. Each guest has a spot, and tugs at any hem that's on the wrong side of
// it, while hems that cross in the wrong places draw back. Left to settle, that usually seats
// everyone.
import random { Rng }
import ./clubs { Club, Clubs, max_clubs, mix_count }
import ./lawn { guest_radius }
import ./sketch { Change, Gap, Sketch }
import ./vector { Vector }

// A guest asks for more room than they need, since a sketch is rough and the usher isn't perfect.
const margin = F64(guest_radius) + 4.0
const spacing = 2.0 * F64(guest_radius) + 7.0

// A guest who is short of that by less than this doesn't look for another spot.
const bearable_strain = 5.0

const steps = 80

// A guest who's far from home pulls no harder than this, so as not to unseat the rest.
const hardest_pull = 15.0

// A hem is tried in this many places at each step. It pulls if a region that's nobody's is thinner
// there than `thin`, or is within `near` of appearing.
const probes = 4
const probe_pull = 12.0
const thin = 20.0
const near = 4.0

// At each step the probes move on by this many points of the hem, so that a few of them soon try
// all of it. No shape's number of points divides by this, so a probe doesn't keep to the same few.
const probe_advance = 7

// In the estimate of how many sit, a guest counts in full up to this strain, since they asked for
// more room than they need. Over the next `fading_strain`, a guest's radius, they fade to nothing.
const harmless_strain = 3.0
const fading_strain = 20.0

// `strain` is how far the guest is from having the room that they ask for.
data Sitter { clubs: Clubs, at: Vector, speed: Vector = Vector {}, strain: F64 = 0.0 }

// Those in the same clubs are next to each other in `sitters`.
pub type Draft { pub sketches: List<Sketch>, sitters: List<Sitter> }

// Something that's true or false of each mix of clubs, by its number.
pub type Mixes = List<Bool>

pub fn Draft.new(take sketches: List<Sketch>, guests: [Clubs]) -> Draft {
  require sketches.size <= max_clubs

  in_order = guests.sorted_by(clubs => clubs.number())
  Draft { sketches, sitters: in_order.map(clubs => Sitter { clubs, at: Vector {} }) }
}

// Regions that aren't `allowed` are squeezed out, where that takes little.
pub fn Draft.settle(edit self, allowed: Mixes, edit rng: Rng) {
  var drifts = List.filled(@sketches.size, Change {}), vigors = List.filled(@sketches.size, 0.0)
  for edit sitter in @sitters { sitter.strain = F64.infinity() }

  for step in 0..steps {
    if step % 20 == 0 and step <= steps / 2 { @move_the_strained(edit rng) }

    var pulls = List.filled(@sketches.size, Change {})
    @tug(edit pulls)
    @squeeze(allowed, step, edit pulls)

    // The stride shrinks from ten units to one, however hard the pull is.
    stride = 10.0 * 0.1.pow(F64(step) / F64(steps))
    for i, pull in pulls {
      vigors[i] = if step == 0 { pull.squared() } else { 0.9 * vigors[i] + 0.1 * pull.squared() }
      drifts[i] = drifts[i] * 0.8 + pull * (stride / (vigors[i].sqrt() + 2.0))
      @sketches[i].change(drifts[i])
    }
  }
}

// How much further a guest would like to be on their own side of a hem.
fn shortfall(gap: F64, is_member: Bool) -> F64 {
  margin + if is_member { gap } else { -gap }
}

// Guests and hems pull each other, and guests in the same clubs push each other apart.
fn Draft.tug(edit self, edit pulls: [Change]) {
  for i in 0..@sitters.size {
    (clubs, at) = (@sitters[i].clubs, @sitters[i].at)
    var force = Vector {}, strain = 0.0
    for club, sketch in @sketches {
      (gap, is_member) = (sketch.gap_to(at), clubs.has(Club(club)))
      short = shortfall(gap.size, is_member)
      if short <= 0.0 { continue }

      pull = gap.outward * (min(short, hardest_pull) * if is_member { 1.0 } else { -1.0 })
      pulls[club] += sketch.pulled(at - gap.outward * gap.size, pull)
      force -= pull
      strain = max(strain, short)
    }

    for other in reverse 0..i {
      if @sitters[other].clubs != clubs { break }
      away = at - @sitters[other].at
      if away.dot(away) >= spacing * spacing { continue }

      short = spacing - away.length()
      push = away * (min(short / 2.0, hardest_pull) / (away.length() + 1e-6))
      force += push
      @sitters[other].speed -= push * 0.5
      strain = max(strain, short)
    }

    @sitters[i].speed = @sitters[i].speed * 0.6 + force * 0.5
    @sitters[i].strain = strain
  }

  for edit sitter in @sitters { sitter.at = (sitter.at + sitter.speed).kept_on_lawn(margin) }
}

// Every region has a hem beside it. Where one isn't allowed, and another blanket's hem is close by,
// the two are pulled past each other.
fn Draft.squeeze(self, allowed: Mixes, step: Size, edit pulls: [Change]) {
  var gaps = List.filled(@sketches.size, Gap { size: 0.0, outward: Vector {} })
  for club, sketch in @sketches {
    for probe in 0..probes {
      at = sketch.on_hem(step * probe_advance + probe * sketch.rim_size() / probes)
      var under = Clubs.empty()
      for other, crossing in @sketches {
        if other == club { continue }
        gaps[other] = crossing.gap_to(at)
        if gaps[other].size < 0.0 { under = under.plus(Club(other)) }
      }

      is_fine = may_part(allowed, under, Club(club))
      for other, gap in gaps {
        if other == club or gap.size.abs() > if is_fine { near } else { thin } { continue }
        if may_part(allowed, under.toggled(Club(other)), Club(club)) == is_fine { continue }

        belongs_under = under.has(Club(other)) == is_fine
        pull = gap.outward * if belongs_under { probe_pull } else { -probe_pull }
        pulls[other] += @sketches[other].pulled(at - gap.outward * gap.size, pull)
        pulls[club] -= sketch.pulled(at, pull)
      }
    }
  }
}

// Whether a club's hem may run across this region, and so part it in two.
fn may_part(allowed: Mixes, region: Clubs, club: Club) -> Bool {
  allowed[region.number()] and allowed[region.plus(club).number()]
}

// A guest can't pull through a blanket that's in the way, so they look about for a better spot.
fn Draft.move_the_strained(edit self, edit rng: Rng) {
  if @sitters.all(sitter => sitter.strain < bearable_strain) { return }

  spots = scattered(edit rng).map(at => (at, @gaps_at(at)))
  for i in 0..@sitters.size {
    if @sitters[i].strain < bearable_strain { continue }

    var best = @sitters[i].at
    var least = @discomfort(i, best, @gaps_at(best), F64.infinity())
    for (at, gaps) in spots {
      discomfort = @discomfort(i, at, gaps, least)
      if discomfort < least { (best, least) = (at, discomfort) }
    }

    @sitters[i].at = best
  }
}

fn Draft.gaps_at(self, at: Vector) -> List<F64> { @sketches.map(sketch => sketch.gap_to(at).size) }

// A hundred spots all over the lawn. These two strides spread them more evenly than chance would.
fn scattered(edit rng: Rng) -> List<Vector> {
  (x, y) = (rng.float(), rng.float())
  List.filled_by(100, i => {
    (across, down) = (x + 0.754878 * F64(i), y + 0.569840 * F64(i))
    Vector {
      x: margin + (across - across.floor()) * (F64(lawn.width) - 2.0 * margin),
      y: margin + (down - down.floor()) * (F64(lawn.height) - 2.0 * margin),
    }
  })
}

// How badly a spot suits a guest. The count stops early if it reaches `enough`.
fn Draft.discomfort(self, guest: Size, at: Vector, gaps: [F64], enough: F64) -> F64 {
  clubs = @sitters[guest].clubs
  var total = 0.0
  for club, gap in gaps { total += max(shortfall(gap, clubs.has(Club(club))), 0.0) }
  if total >= enough { return total }

  for i, other in @sitters {
    if i != guest and other.clubs == clubs {
      total += max(spacing - (at - other.at).length(), 0.0) / 2.0
    }
  }

  total
}

// These two are only estimates, of a draft that has settled. A crowded region strains all of its
// guests, though most would get a seat, so a guest who nearly fits counts as part of one.
pub fn Draft.seated(self) -> Int {
  var total = 0.0
  for sitter in @sitters {
    total += 1.0 - ((sitter.strain - harmless_strain) / fading_strain).clamp(0.0, 1.0)
  }

  total.floor().to_int_clamped()
}

pub fn Draft.regions(self) -> Mixes {
  var found = List.filled(mix_count, false)
  for club, sketch in @sketches {
    for number in 0..sketch.rim_size() {
      at = sketch.on_hem(number)
      var under = Clubs.empty()
      for other, crossing in @sketches {
        if other != club and crossing.gap_to(at).size < 0.0 { under = under.plus(Club(other)) }
      }

      found[under.number()] = true
      found[under.plus(Club(club)).number()] = true
    }
  }

  found
}
