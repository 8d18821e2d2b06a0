// The ways to take hold of a blanket, and what pulling on each one does.
import ./blanket { Blanket, Shape }
import ./clubs { Club }
import ./picnic { Layout }
import ./polygon { Polygon, distance_outside }
import ./vector { Vector }

// A stretch names a side or a corner, in a square that goes from -1 to 1.
pub type Grip = slide | stretch(side: Vector) | turn

pub data Handle { grip: Grip, at: Vector }

const sides = [
  (1.0, 0.0), (1.0, 1.0), (0.0, 1.0), (-1.0, 1.0), (-1.0, 0.0), (-1.0, -1.0), (0.0, -1.0),
  (1.0, -1.0),
]

// Handles are drawn at these sizes, times the picture's zoom. A rim lies half outside its radius.
pub const dot_radius = 8.0
pub const knob_radius = 15.0
pub const rim_width = 3.0

const knob_distance = 44.0
const handle_margin = 10.0

// The handles stay in the picture even where a corner of the blanket's frame doesn't.
pub fn handles(blanket: Blanket) -> List<Handle> {
  stretchers = sides.map(((x, y)) => {
    side = Vector { x, y }
    Handle { grip: :stretch(side), at: side_of(blanket, side).kept_on_lawn(handle_margin) }
  })

  stretchers + [Handle { grip: :turn, at: knob(blanket) }]
}

pub fn side_of(blanket: Blanket, side: Vector) -> Vector {
  blanket.on_lawn(Vector { x: side.x * blanket.width / 2.0, y: side.y * blanket.height / 2.0 })
}

// The knob for turning is beyond the first side that leaves room for it, or else inside the top.
fn knob(blanket: Blanket) -> Vector {
  for side in [Vector { y: -1.0 }, Vector { y: 1.0 }, Vector { x: 1.0 }, Vector { x: -1.0 }] {
    at = side_of(blanket, side) + side.turned(blanket.degrees) * knob_distance
    if at.kept_on_lawn(2.0 * handle_margin) == at { return at }
  }

  blanket.on_lawn(Vector { y: knob_distance - blanket.height / 2.0 })
}

// How far a handle's drawing reaches from its middle.
pub fn Handle.extent(self, zoom: F64) -> F64 {
  (rim_width / 2.0 + if @grip == :turn { knob_radius } else { dot_radius }) * zoom
}

// `tag` is the club whose name tag was pressed, and `reach` is how far off a handle can be taken.
pub data Press { at: Vector, tag: Club?, reach: F64 }

// The blanket that a press takes, and how. What's drawn on top comes first, and then near misses.
pub fn taken_by(press: Press, layout: Layout, selected: Club?, zoom: F64) -> (Club, Grip)? {
  if selected is some(club) and handle_under(layout[club], press.at, zoom) is some(handle) {
    return (club, handle)
  }

  if press.tag is some(club) { return (club, :slide) }
  if selected is some(club) and handle_near(layout[club], press.at, press.reach) is some(handle) {
    return (club, handle)
  }

  (try blanket_at(layout, selected, press.at), :slide)
}

// The handle that's drawn at a press. Where two overlap, the later one is on top.
fn handle_under(blanket: Blanket, press: Vector, zoom: F64) -> Grip? {
  handles(blanket).last_where(handle => (handle.at - press).length() <= handle.extent(zoom))?.grip
}

// The handle that's within `reach` of a press that missed them all. The middle of a blanket is
// always left for sliding, however small the blanket is and however large the finger.
fn handle_near(blanket: Blanket, press: Vector, reach: F64) -> Grip? {
  nearest = try handles(blanket).min_by(handle => (handle.at - press).length())
  if (nearest.at - press).length() > min(reach, (blanket.center - press).length()) { return none }
  nearest.grip
}

// Where blankets overlap, a press takes the smallest, which has the least ground elsewhere to be
// taken by. The one that's already selected counts as half its size.
fn blanket_at(layout: Layout, selected: Club?, press: Vector) -> Club? {
  var under = List<(Club, F64)>()
  for club, blanket in layout {
    outline = blanket.outline()
    if distance_outside(outline, press) > 4.0 { continue }
    under.push(
      (Club(club), Polygon.of(outline).area() * if selected == Club(club) { 0.5 } else { 1.0 })
    )
  }

  under.min_by(((_, area)) => area).map(((club, _)) => club)
}

// What a blanket becomes when a grip is pulled from one position to another.
pub fn pull(blanket: Blanket, grip: Grip, from: Vector, to: Vector) -> Blanket {
  if from == to { return blanket }

  pulled = match grip {
    :slide => Blanket { ..blanket, center: blanket.center + to - from }
    :stretch(side) => stretched(blanket, side, to.kept_on_lawn(0.0) - from.kept_on_lawn(0.0))
    :turn => {
      swept = (to - blanket.center).degrees() - (from - blanket.center).degrees()
      Blanket { ..blanket, degrees: snapped(blanket.degrees + swept) }
    }
  }

  pulled.kept_on_lawn()
}

// What one press of a key or a button does. A blanket grows about its center.
pub type Nudge = slide(Vector) | grow(Vector) | turn(F64) | reshape(Shape)

pub fn nudged(blanket: Blanket, nudge: Nudge) -> Blanket {
  moved = match nudge {
    :slide(by) => Blanket { ..blanket, center: blanket.center + by }
    :grow(by) => blanket.resized(blanket.width + by.x, blanket.height + by.y)
    :turn(by) => Blanket { ..blanket, degrees: (blanket.degrees + by).floor_mod(360.0) }
    :reshape(shape) => Blanket { ..blanket, shape }
  }

  moved.kept_on_lawn()
}

// The opposite side stays where it is, unless the blanket then has to slide back onto the lawn.
fn stretched(blanket: Blanket, side: Vector, moved: Vector) -> Blanket {
  along = moved.turned(-blanket.degrees)
  resized = blanket.resized(blanket.width + side.x * along.x, blanket.height + side.y * along.y)
  growth = Vector {
    x: side.x * (resized.width - blanket.width),
    y: side.y * (resized.height - blanket.height),
  }

  Blanket { ..resized, center: blanket.on_lawn(growth / 2.0) }
}

// A blanket that's nearly square to the lawn settles there.
fn snapped(degrees: F64) -> F64 {
  square = (degrees / 90.0).round() * 90.0
  (if degrees.is_near(square, 2.5) { square } else { degrees.round() }).floor_mod(360.0)
}
