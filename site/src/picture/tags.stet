// The name tag on each blanket's hem. It's also a way to pick up a blanket that's hard to reach.
import ../rules/blanket { Blanket }
import ../rules/grip
import ../rules/lawn
import ../rules/outline { Outline }
import ../rules/polygon { Polygon, distance_outside }
import ../rules/seating { Seating }
import ../rules/vector { Vector }
import ./lettering { Lettering }
import ./marks { Pin, pin_radius }
import ./paths { pair }
import ./people { crowd_of }

const candidate_spacing = 20.0

// Once a tag is this far from something, being further is no better.
const ample_room = 24.0

// The gap that a tag leaves at the edge of the picture.
const margin = 4.0

// This leaves room for a pin's rim and a tag's.
const pin_gap = 2.0

// `name_width` is what the tag last reported to `on.measure`.
pub view Tag(
  name: Str,
  name_width: F64,
  club: Int,
  at: Vector,
  zoom: F64,
  is_selected: Bool,
  on.measure: F64,
  on.press,
  on.select,
) {
  <g
    class="tag club-{club}"
    transform="translate({pair(at)})"
    role="button"
    tabindex="0"
    aria-label="{name} blanket"
    aria-pressed={is_selected}
    on.pointerdown={on.press()}
    on.focus={on.select()}
    on.keydown.enter={on.select()}
    on.keydown.space.prevent={on.select()}
  >
    <g class="label" transform="scale({scale_for(name_width, zoom)})">
      <rect
        x={-half_width(name_width)}
        y="-12"
        width={2.0 * half_width(name_width)}
        height="24"
        rx="7"
      />
      <Lettering text={name} on.measure={on.measure(value)}/>
    </g>
  </g>
}

fn half_width(name_width: F64) -> F64 { name_width / 2.0 + 9.0 }

// Tags are drawn at `zoom` times their usual size, or smaller if that's wider than the picture.
fn scale_for(name_width: F64, zoom: F64) -> F64 {
  min(zoom, (F64(lawn.width) / 2.0 - 2.0 * margin) / half_width(name_width))
}

// Each tag goes where it's on no other blanket, and covers no guest, handle or earlier tag, as far
// as that can be done. Keeping clear of the pins comes first, since they're drawn on top of it.
pub fn positions(
  name_widths: [F64],
  layout: [Blanket],
  seating: Seating,
  pins: [Pin],
  zoom: F64,
) -> List<Vector> {
  var crowd = crowd_of(seating)
  var placed = List<Label>()
  for club, blanket in layout {
    half = Vector { x: half_width(name_widths[club]), y: 12.0 } * scale_for(name_widths[club], zoom)
    handles = grip.handles(blanket).map(handle => handle.at)
    candidates = clear_places(Polygon.of(seating.blankets[club]), half, pins, placed, zoom)
    best = candidates.max_by(at => {
      // Where there's a choice, the top left is the usual place.
      3.0 * room_at(at, half, crowd)
        + room_at(at, half - Vector { x: 12.0, y: 12.0 }, handles)
        + room_from_others(at, club, seating.blankets)
        - (at.y + at.x / 4.0) / 50.0
    }) else blanket.center

    placed.push(Label { at: best, half })
    crowd.extend([best - Vector { x: half.x - half.y }, best, best + Vector { x: half.x - half.y }])
  }

  placed.map(label => label.at)
}

// The box that a tag takes up, which reaches `half` each way.
data Label { at: Vector, half: Vector }

fn Label.overlaps(self, other: Label) -> Bool {
  (@at.x - other.at.x).abs() < @half.x + other.half.x
    and (@at.y - other.at.y).abs() < @half.y + other.half.y
}

// The places on a hem where a tag is clear of the pins and of earlier tags. Failing that, it's
// those where it just touches the hem, and failing that, anywhere on it.
fn clear_places(
  edge: Polygon,
  half: Vector,
  pins: [Pin],
  earlier: [Label],
  zoom: F64,
) -> List<Vector> {
  spots = pins.map(pin => pin.at)
  reach = (pin_radius + pin_gap) * zoom
  on_hem = along_hem(edge)
  for shifts in [
    List.filled(1, Vector {}),
    [Vector { y: -half.y }, Vector { y: half.y }, Vector { x: -half.x }, Vector { x: half.x }],
  ] {
    clear = shifts.flat_map(shift => on_hem.map(at => in_picture(at + shift, half))).filter(at => {
      room_at(at, half, spots, ample: reach) >= reach
        and not earlier.any(label => label.overlaps(Label { at, half }))
    })

    if not clear.is_empty() { return clear }
  }

  on_hem.map(at => in_picture(at, half))
}

fn along_hem(edge: Polygon) -> List<Vector> {
  var found = List<Vector>()
  for i, from in edge.corners {
    side = edge.corner_after(i) - from
    parts = (side.length() / candidate_spacing).ceil().to_int_clamped(1, 100)
    for part in 0..parts { found.push(from + side * (F64(part) / F64(parts))) }
  }

  found
}

fn in_picture(at: Vector, half: Vector) -> Vector {
  Vector {
    x: at.x.clamp(half.x + margin, F64(lawn.width) - half.x - margin),
    y: at.y.clamp(half.y + margin, F64(lawn.height) - half.y - margin),
  }
}

// How far the nearest obstacle is from a box that reaches `half` each way.
fn room_at(at: Vector, half: Vector, obstacles: [Vector], ample: F64 = ample_room) -> F64 {
  var least = ample
  for obstacle in obstacles {
    gap = Vector {
      x: max((obstacle.x - at.x).abs() - half.x, 0.0),
      y: max((obstacle.y - at.y).abs() - half.y, 0.0),
    }

    least = min(least, gap.length())
  }

  least
}

fn room_from_others(at: Vector, club: Size, outlines: [Outline]) -> F64 {
  var least = ample_room
  for other, outline in outlines {
    if other != club { least = min(least, max(distance_outside(outline, at), 0.0)) }
  }

  least
}
