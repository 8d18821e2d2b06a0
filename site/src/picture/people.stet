// The guests. Each is drawn once, at a seat or in the queue, and walks from one to the other.
import ../rules/clubs { Clubs }
import ../rules/lawn { guest_radius }
import ../rules/picnic { Guest, max_guests }
import ../rules/seating { Place, Seating }
import ../rules/vector { Vector }
import ./lettering { Lettering }

const row_length = max_guests / 2
const queue_spacing = 44.0

// The queue is centered on the path, in two rows if it's too long for one.
pub fn position_of(place: Place, waiting: Int) -> Vector {
  match place {
    :seated(seat) => Vector.at(seat)
    :waiting(turn) => {
      rows = if waiting > row_length { 2 } else { 1 }
      columns = waiting.ceil_div(rows)
      Vector {
        x: F64(lawn.width) / 2.0 + (F64(turn / rows) - F64(columns - 1) / 2.0) * queue_spacing,
        y: F64(lawn.height + 68) + (F64(turn % rows) - F64(rows - 1) / 2.0) * 42.0,
      }
    }
  }
}

pub fn crowd_of(seating: Seating) -> List<Vector> {
  seating.seats.filter_map(seat => seat.map(point => Vector.at(point)))
}

pub view Person(
  number: Int,
  guest: Guest,
  at: Vector,
  is_seated: Bool,
  is_dimmed: Bool,
  on.point: Bool,
) {
  <g
    class="guest skin-{number % 5} hair-{number * 3 % 7}"
    class.seated={is_seated}
    class.dimmed={is_dimmed}
    on.pointerenter={on.point(true)}
    on.pointerleave={on.point(false)}
    data-name={guest.name}
    style.translate="{at.x}px {at.y}px"
  >
    <circle class="body" r={guest_radius}/>
    <Scarf clubs={guest.clubs}/>
    <circle class="head" r="12.5"/>
    <path class="hair" d={hairstyle(number % 4)}/>
    <path class="eyes" d="M-4.5 1v1M4.5 1v1"/>
    <path class="mouth" d={if is_seated { "M-4 6q4 4 8 0" } else { "M-2.5 7.5h5" }}/>
  </g>
}

// A ring with an equal share for each of the guest's clubs.
view Scarf(clubs: Clubs) {
  live list = clubs.list()

  for i, club in @list key club {
    <circle
      class="scarf club-{club}"
      r="15.5"
      pathLength={@list.size}
      stroke-dasharray="1 {@list.size - 1}"
      stroke-dashoffset={-i}
    />
  }
}

table hairstyle(style: Int) -> Str {
  0    => "M-12.5 0a12.5 12.5 0 0 1 25 0q-9-1-16-7q-3 5-9 7z"
  1    => "M-11.5 5a12.5 12.5 0 1 1 23 0q-1-10-11.5-12q-10.5 2-11.5 12z"
  2    => "M-12.2-3a12.6 12.6 0 0 1 24.4 0q-3 2-6.1-1.5q-3 3-6.1 0q-3 3-6.1 0q-3 3.5-6.1 1.5z"
  else => "M-12 3a12.5 12.5 0 1 1 24 0l-3-7.5h-18z"
}

// Says who a guest is. It slides along so as to stay in the picture.
pub view Bubble(text: Str, at: Vector, zoom: F64) {
  var text_width = 0.0

  width = @text_width + 24.0
  scale = min(zoom, (F64(lawn.width) - 20.0) / width)
  half = width * scale / 2.0 + 4.0
  x = at.x.clamp(half, F64(lawn.width) - half)
  lift = F64(guest_radius) + 20.0 * scale
  y = if at.y < 2.0 * lift { at.y + lift } else { at.y - lift }

  <g class="bubble" transform="translate({x} {y}) scale({scale})">
    <rect x={-width / 2.0} y="-14" width={width} height="28" rx="14"/>
    <Lettering text={text} on.measure={@text_width = value}/>
  </g>
}
