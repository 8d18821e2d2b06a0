// The name tag on each blanket's hem. It's also a way to pick up a blanket that's hard to reach.
import ../rules/blanket { Blanket }
import ../rules/grip
import ../rules/lawn
import ../rules/outline { Outline }
import ../rules/polygon { Polygon, distance_outside }
import ../rules/seating { Seating }
import ../rules/vector { Vector }
import ./paths { pair }
import ./people { crowd_of }

const candidate_spacing = 20.0

// Once a tag is this far from something, being further is no better.
const ample_room = 24.0

pub view Tag(name: Str, club: Int, at: Vector, is_selected: Bool, on.press, on.select) {
  <g
    class="tag club-{club}"
    transform="translate({pair(at)})"
    role="button"
    tabindex="0"
    aria-label="{name} blanket"
    aria-pressed={is_selected}
    on.pointerdown={on.press()}
    on.focus={on.select()}
    on.keydown.enter={on.select()}
    on.keydown.space.prevent={on.select()}
  >
    <g class="label">
      <rect x={-half_width(name)} y="-12" width={2.0 * half_width(name)} height="24" rx="7"/>
      <text y="5" textLength={2.0 * half_width(name) - 18.0} lengthAdjust="spacingAndGlyphs">
        {name}
      </text>
    </g>
  </g>
}

fn half_width(name: Str) -> F64 { F64(name.char_count()) * 4.2 + 9.0 }

// Each tag goes where it's on no other blanket, and covers no guest, handle or earlier tag, as far
// as that can be done. Tags are drawn at `zoom` times their usual size.
pub fn positions(names: [Text], layout: [Blanket], seating: Seating, zoom: F64) -> List<Vector> {
  var crowd = crowd_of(seating)
  var placed = List<Vector>()
  for club, blanket in layout {
    half = Vector { x: half_width(names[club]), y: 12.0 } * zoom
    handles = grip.handles(blanket).map(handle => handle.at)
    candidates = along_hem(Polygon.of(seating.blankets[club])).map(at => in_picture(at, half))
    best = candidates.max_by(at => {
      // Where there's a choice, the top left is the usual place.
      3.0 * room_at(at, half, crowd)
        + room_at(at, half - Vector { x: 12.0, y: 12.0 }, handles)
        + room_from_others(at, club, seating.blankets)
        - (at.y + at.x / 4.0) / 50.0
    }) else blanket.center

    placed.push(best)
    crowd.extend([best - Vector { x: half.x - half.y }, best, best + Vector { x: half.x - half.y }])
  }

  placed
}

fn along_hem(edge: Polygon) -> List<Vector> {
  var found = List<Vector>()
  for i, from in edge.corners {
    side = edge.corner_after(i) - from
    parts = (side.length() / candidate_spacing).ceil().to_int_clamped(1, 100)
    for part in 0..parts { found.push(from + side * (F64(part) / F64(parts))) }
  }

  found
}

fn in_picture(at: Vector, half: Vector) -> Vector {
  Vector { ..at.kept_on_lawn(half.y + 4.0), x: at.kept_on_lawn(half.x + 4.0).x }
}

// How far the nearest obstacle is from a box that reaches `half` each way.
fn room_at(at: Vector, half: Vector, obstacles: [Vector]) -> F64 {
  var least = ample_room
  for obstacle in obstacles {
    gap = Vector {
      x: max((obstacle.x - at.x).abs() - half.x, 0.0),
      y: max((obstacle.y - at.y).abs() - half.y, 0.0),
    }

    least = min(least, gap.length())
  }

  least
}

fn room_from_others(at: Vector, club: Size, outlines: [Outline]) -> F64 {
  var least = ample_room
  for other, outline in outlines {
    if other != club { least = min(least, max(distance_outside(outline, at), 0.0)) }
  }

  least
}
