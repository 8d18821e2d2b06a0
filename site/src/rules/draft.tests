import ./blanket { Blanket }
import ./survey { Survey }

// Two rectangles side by side, with their middles this far apart.
fn settled(apart: F64, guests: [Clubs], allowed: Mixes) -> (Draft, Survey) {
  sketches = [-0.5, 0.5].map(side => {
    Sketch.of(Blanket(:rectangle, (450.0 + side * apart, 320.0), (240.0, 180.0)))
  })

  var draft = Draft(sketches, guests), rng = random.new(1)
  draft.settle(allowed, edit rng)
  (draft, Survey(draft.sketches.map(sketch => sketch.blanket().outline()), guests))
}

fn anything() -> Mixes { List.filled(mix_count, true) }

test "guests pull blankets together, and stretch them, until there's room" {
  guests = [Clubs.of([0]), Clubs.of([1]), Clubs.empty()] + List.filled(20, Clubs.of([0, 1]))
  (draft, survey) = settled(300.0, guests, anything())
  expect draft.seated() == 23 and survey.is_perfect()
}

test "a region that isn't allowed is squeezed out, and one that is stays" (is_allowed: Bool) {
  var allowed = anything()
  allowed[Clubs.of([0, 1]).number()] = is_allowed
  (draft, survey) = settled(230.0, [Clubs.of([0]), Clubs.of([1])], allowed)
  expect survey.is_everyone_seated() and survey.nobodys_count() == if is_allowed { 1 } else { 0 }
  expect draft.regions()[Clubs.of([0, 1]).number()] == is_allowed
}
