// Blankets and picnics for the rules' tests.
import random { Rng }
import ./blanket { Blanket, Shape }
import ./grip { Grip, nudged, pull }
import ./guest_list
import ./outline { Outline }
import ./picnic { Picnic }
import ./polygon { Polygon }
import ./vector { Vector }

// The numbers from which a generated test makes a blanket.
pub data Sample { shape: Shape, x: u8, y: u8, width: u8, height: u8, turn: u8 }

// This may be too small, too large or partly off the lawn.
pub fn Sample.loose(self) -> Blanket {
  at = (F64(@x) * 4.0, F64(@y) * 3.0)
  Blanket(@shape, at, (F64(@width) * 5.0, F64(@height) * 3.0), degrees: F64(@turn) * 1.5)
}

// All that a player can do to a blanket.
pub type Move =
  | stretch(dot: u8, x: u8, y: u8)
  | pull_knob(x: u8, y: u8)
  | slide(x: u8, y: u8)
  | turn_by_key(presses: u8, is_clockwise: Bool)
  | reshape(Shape)

pub fn spot(x: u8, y: u8) -> Vector { Vector { x: F64(x) * 3.7 - 20.0, y: F64(y) * 2.7 - 20.0 } }

pub fn moved(blanket: Blanket, move: Move) -> Blanket {
  match move {
    :stretch(dot, x, y) => pulled_by(blanket, dot % dot_count, spot(x, y))
    :pull_knob(x, y) => pulled_by(blanket, dot_count, spot(x, y))
    :slide(x, y) => pull(blanket, Grip.slide, blanket.center, spot(x, y))
    :turn_by_key(presses, is_clockwise) =>
      nudged(blanket, :turn(F64(presses) * if is_clockwise { 3.0 } else { -3.0 }))
    :reshape(shape) => nudged(blanket, :reshape(shape))
  }
}

// Among a blanket's handles, the knob comes after the dots.
const dot_count = 8

fn pulled_by(blanket: Blanket, number: Int, to: Vector) -> Blanket {
  handle = grip.handles(blanket)[number]
  pull(blanket, handle.grip, handle.at, to)
}

// The hems are cut from a sheet that's much larger than the lawn, so nothing hides past its edge.
pub fn is_on_the_lawn(blanket: Blanket) -> Bool {
  sheet = Polygon {
    corners: [(-1.0, -1.0), (1.0, -1.0), (1.0, 1.0), (-1.0, 1.0)].map(
      ((x, y)) => Vector { x, y } * 9000.0
    ),
  }

  bounds = sheet.within(blanket.outline()).bounds()
  -0.5 < bounds.left < bounds.right < 900.5 and -0.5 < bounds.top < bounds.bottom < 640.5
}

pub fn outlines_of(samples: [Sample]) -> List<Outline> {
  samples[..min(samples.size, 5)].map(sample => sample.loose().kept_on_lawn().outline())
}

// Up to five blankets of any shape, size and angle, near enough to the middle to overlap. Samples
// lean toward small blankets in one corner, and these don't.
pub fn tangled(edit rng: Rng) -> List<Outline> {
  List.filled_by(1 + rng.below(5), _ => {
    at = (200.0 + 500.0 * rng.float(), 160.0 + 320.0 * rng.float())
    size = (80.0 + 520.0 * rng.float(), 80.0 + 320.0 * rng.float())
    shape = Shape.all[rng.below(Shape.all.size)]
    Blanket(shape, at, size, degrees: 360.0 * rng.float()).kept_on_lawn().outline()
  })
}

pub fn rectangle(left: F64, top: F64, right: F64, bottom: F64) -> Outline {
  at = ((left + right) / 2.0, (top + bottom) / 2.0)
  Blanket(:rectangle, at, (right - left, bottom - top)).outline()
}

// A guest list with so many guests in each mix, as in `[("AB", 2), ("", 1)]`.
pub fn list_of(parties: [(Text, Int)]) -> Text {
  var lines = List<Text>()
  for (clubs, size) in parties {
    for _ in 0..size {
      lines.push("Guest {lines.size}: {clubs.chars.list().map(club => "{club}").join(",")}")
    }
  }

  lines.join("\n")
}

pub fn typed(parties: [(Text, Int)]) -> Picnic { guest_list.read(list_of(parties)).picnic() }

// Every mix of these clubs, starting with the empty one and ending with all of them.
pub fn mixes_of(clubs: Str) -> List<Text> {
  var mixes: List<Text> = [""]
  for club in clubs.chars { mixes.append(mixes.map(mix => "{mix}{club}")) }

  mixes
}

pub fn one_of_each(clubs: Str) -> List<(Text, Int)> { mixes_of(clubs)[1..].map(mix => (mix, 1)) }
