// Looks for a typed picnic's answer. It keeps shaking a draft and letting it settle, and surveys
// those that look better than the best so far. Its effort is counted in tries and never in time,
// and its seed is fixed, so a list gets the same answer on any device.
import random { Rng }
import ./answer { Answer }
import ./blanket { Blanket, Shape }
import ./clubs { Club, Clubs, mix_count }
import ./draft { Draft, Mixes }
import ./grid
import ./picnic { Layout, Picnic }
import ./sketch { Sketch }

const stages = 30
const tries_in_stage = 30

// A survey takes about as long as this many tries, and counts as that.
const tries_for_survey = 3

// The search often has to leave a guest standing on its way to a tidier layout.
const cost_of_waiting = 1.5

// How much worse a draft can be, and still stand a fair chance of being worked on next.
const temperature = 0.5

pub type Search {
  pub readonly best: Answer,
  // Clubs with the same members leave a patch that's nobody's unless their blankets match exactly,
  // so they share one sketch. This is each club's, and `guests` has sketches in place of clubs.
  sketch_of: List<Club>,
  guests: List<Clubs>,
  // The draft that's being worked on, and how well it does.
  draft: Draft,
  seated: Int = 0,
  nobodys_count: Int = mix_count,
  rng: Rng,
  stage: Int = 0,
}
  // A search stays with its picnic, and never trades its answer for one that seats fewer.
  claim every method { identical(@best.picnic, old @best.picnic) }
  claim every method { @best.seated >= old @best.seated }

pub fn Search.new(picnic: Picnic) -> Search {
  claim identical(result.best.picnic, picnic)

  members = List.filled_by(picnic.start.size, club => {
    picnic.guests.map(guest => guest.clubs.has(Club(club)))
  })

  distinct = Set.of(members).keys()
  sketch_of = members.map(theirs => Club(distinct.find(theirs) else panic("it's among them")))
  guests = picnic.guests.map(guest => Clubs.of(guest.clubs.list().map(club => sketch_of[club])))

  var rng = random.new(0)
  draft = Draft(List.filled_by(distinct.size, _ => thrown(edit rng)), guests)
  best = Answer.of(picnic, picnic.start) else panic("a picnic starts with its blankets on the lawn")
  Search { best, sketch_of, guests, draft, rng }
}

pub fn Search.is_over(self) -> Bool { @stage >= stages or @best.is_perfect() }

// The search after one more stage, which takes a small part of a second.
pub fn Search.advanced(self) -> Search {
  claim identical(result.best.picnic, @best.picnic) and result.best.seated >= @best.seated

  var search = self, tries = 0
  while tries < tries_in_stage and not search.best.is_perfect() { tries += search.try_once() }

  search.stage += 1
  if search.stage == stages { search.try_grids() }
  search
}

// Returns how many tries this counts as.
fn Search.try_once(edit self) -> Int {
  var wanted = List.filled(mix_count, false)
  for clubs in @guests + [Clubs.empty()] { wanted[clubs.number()] = true }

  var draft = @draft
  allowed = @allowed(wanted)
  shake(edit draft.sketches, edit @rng)
  draft.settle(allowed, edit @rng)

  found = draft.regions()
  var seated = draft.seated(), tries = 1
  var nobodys_count =
    List.filled_by(mix_count, mix => found[mix] and not wanted[mix]).count(it => it)
  if @best.is_beaten_by(seated, nobodys_count) {
    tries += tries_for_survey
    answer = @offer(draft.sketches.map(sketch => sketch.blanket())) else return tries
    (seated, nobodys_count) = (answer.seated, answer.nobodys_count)
  }

  // Patches that are nobody's are of no account until everyone has been seated once.
  loss = cost_of_waiting * F64(@seated - seated)
    + if @has_seated_everyone() { F64(nobodys_count - @nobodys_count) } else { 0.0 }
  if @rng.float() < (-loss / temperature).exp() {
    (@draft, @seated, @nobodys_count) = (draft, seated, nobodys_count)
  }

  tries
}

fn Search.has_seated_everyone(self) -> Bool { @best.seated == @guests.size }

// Squeezing out all that's nobody's at once unseats too many, so each try puts up with some of it.
fn Search.allowed(edit self, wanted: Mixes) -> Mixes {
  if not @has_seated_everyone() { return List.filled(mix_count, true) }

  found = @draft.regions()
  List.filled_by(mix_count, mix => wanted[mix] or found[mix] and @rng.chance(0.6))
}

fn shake(edit sketches: [Sketch], edit rng: Rng) {
  one = rng.below(sketches.size)
  match rng.below(10) {
    0 => sketches.swap(one, rng.below(sketches.size))
    1..=2 => {}
    3..=4 =>
      sketches[one] = Sketch.of(Blanket { ..sketches[one].blanket(), shape: any_shape(edit rng) })
    else => sketches[one] = thrown(edit rng)
  }
}

fn any_shape(edit rng: Rng) -> Shape { Shape.all[rng.below(Shape.all.size)] }

fn thrown(edit rng: Rng) -> Sketch {
  at = (300.0 + 300.0 * rng.float(), 220.0 + 200.0 * rng.float())
  size = (250.0 + 440.0 * rng.float(), 110.0 + 260.0 * rng.float())
  Sketch.of(Blanket(any_shape(edit rng), at, size, degrees: 360.0 * rng.float()))
}

// Luck can't promise to seat everyone, but a grid can.
fn Search.try_grids(edit self) {
  count = @draft.sketches.size
  if count > grid.most_clubs { return }
  for layout in grid.layouts(count, @guests) { _ = @offer(layout) }
}

// Surveys a blanket for each sketch, and keeps the layout if it's the best yet.
fn Search.offer(edit self, blankets: [Blanket]) -> Answer? {
  answer = try Answer.of(@best.picnic, Layout(@sketch_of.map(sketch => blankets[sketch])))
  if @best.is_beaten_by(answer.seated, answer.nobodys_count) { @best = answer }
  answer
}
