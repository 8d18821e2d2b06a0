// The picture of the picnic, and what a pointer does to it.
import ./game
import ./ledger
import ./peek
import ./picture/cloth
import ./picture/handles
import ./picture/marks
import ./picture/people
import ./picture/scenery
import ./picture/tags
import ./picture/weather
import ./rules/clubs { Club, max_clubs }
import ./rules/grip { Press }
import ./rules/lawn
import ./rules/vector { Vector }
import ./steady

// The picture shrinks in a window that's narrower or shorter than this, in pixels, as on a phone.
// Fingers and eyes don't, so its labels and handles grow.
const least_roomy_width = 576
const least_roomy_height = 520
const small_window_zoom = 1.7

// How many pixels from a handle's middle a press can be, and still take it.
const finger_reach = 24.0
const mouse_reach = 16.0

// The guest that the pointer is resting on.
var pointed_at: Size? = none

// A press on a name tag is noted here, and then bubbles up to the picture, which knows where it is.
var pressed_tag: Club? = none

var zoom = zoom_for(Window.size())

fn zoom_for(window: (Int, Int)) -> F64 {
  (width, height) = window
  if width < least_roomy_width or height < least_roomy_height { small_window_zoom } else { 1.0 }
}

task follow_the_window {
  loop {
    await Window.wait_for(["resize"])
    @zoom = zoom_for(Window.size())
  }
}

live in_hand = game.selected.map(club => game.layout[club])
live waiting = game.survey.seating.waiting_count()
live places = game.survey.seating.places()

live pins =
  marks.pins_for(game.survey, @in_hand.map(blanket => grip.handles(blanket)) else [], @zoom)

// How many of the lawn's units there are to a pixel.
fn scale(event: PointerEvent) -> F64 { F64(lawn.width) / max(event.width, 1.0) }

fn position(event: PointerEvent) -> Vector { Vector { x: event.x, y: event.y } * scale(event) }

fn press(event: PointerEvent) {
  tag = @pressed_tag.take()
  if event.button != 0 { return }

  steady.note_press()
  at = position(event)
  reach = scale(event) * if event.touch { finger_reach } else { mouse_reach }
  match grip.taken_by(Press { at, tag, reach }, game.layout, game.selected, @zoom) {
    some((club, taken)) => game.grab(event.id, club, taken, at)
    none => game.select(none)
  }
}

pub view Board() {
  <svg
    id="lawn"
    viewBox="0 0 {lawn.width} {scenery.height}"
    role="group"
    aria-label="The lawn"
    style.--control-scale={@zoom}
    class.dragging={game.is_dragging}
    class.over={not game.round.is_open()}
    on.pointerdown={press(event)}
    on.pointermove={game.drag_to(event.id, position(event))}
    on.pointerup={game.drop(event.id)}
    on.pointercancel={game.lose(event.id)}
  >
    <scenery.Scenery/>
    <cloth.Blankets
      layout={game.layout}
      outlines={game.survey.seating.blankets}
      regions={game.survey.regions}
    />
    <marks.Hatching survey={game.survey} spotlight={ledger.spotlight}/>
    <weather.Sky gloom={game.round.gloom()} is_raining={game.round.is_raining()}/>
    if game.round.phase is :done(_) { <weather.Bunting colors={game.layout.size}/> }
    if peek.ghost is some(layout) { <cloth.Ghosts layout={layout}/> }
    if @in_hand is some(blanket) { <handles.Frame blanket={blanket}/> }
    <Guests/>
    <Tags/>
    <marks.Pins pins={@pins}/>
    if game.selected is some(club) and @in_hand is some(blanket) {
      <handles.Handles blanket={blanket} club={club}/>
    }
    if game.is_untouched and game.selected is none {
      <text class="prompt" x={lawn.width / 2} y="52">"Drag a blanket to begin"</text>
    }
    <Introduction/>
  </svg>
}

view Guests() {
  if @waiting > 0 {
    <text class="queue" x={lawn.width / 2} y={F64(lawn.height + 15) + 8.0 * @zoom}>
      "{@waiting} waiting for a seat"
    </text>
  }
  for number, place in @places key number {
    guest = game.picnic.guests.get(number) else continue
    <people.Person
      number={number}
      guest={guest}
      at={people.position_of(place, @waiting)}
      is_seated={place is :seated(_)}
      is_dimmed={ledger.spotlight is some(clubs) and clubs != guest.clubs}
      on.point={@pointed_at = if value { number } else { none }}
    />
  }
}

view Tags() {
  var name_widths = List.filled(max_clubs, 0.0)
  live positions = tags.positions(@name_widths, game.layout, game.survey.seating, @pins, @zoom)

  for club, name in game.picnic.club_names key club {
    at = @positions.get(club) else continue
    <tags.Tag
      name={name}
      name_width={@name_widths[club]}
      club={club}
      at={at}
      zoom={@zoom}
      is_selected={game.selected == Club(club)}
      on.measure={@name_widths[club] = value}
      on.press={@pressed_tag = Club(club)}
      on.select={game.select(Club(club))}
    />
  }
}

view Introduction() {
  if game.is_dragging { return }

  number = @pointed_at else return
  guest = game.picnic.guests.get(number) else return
  place = @places.get(number) else return

  <people.Bubble
    text="{guest.name}: {game.picnic.describe(guest.clubs)}"
    at={people.position_of(place, @waiting)}
    zoom={@zoom}
  />
}
