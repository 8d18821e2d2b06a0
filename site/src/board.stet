// The picture of the picnic, and what a pointer does to it.
import ./game
import ./ledger
import ./peek
import ./picture/cloth
import ./picture/handles
import ./picture/marks
import ./picture/people
import ./picture/scenery
import ./picture/tags
import ./picture/weather
import ./rules/clubs { Club, max_clubs }
import ./rules/grip
import ./rules/lawn
import ./rules/vector { Vector }
import ./steady

// The guest that the pointer is resting on.
var pointed_at: Size? = none

// A press on a name tag is noted here, and then bubbles up to the picture, which knows where it is.
var pressed_tag: Club? = none

// The picture shrinks on a phone, but fingers and eyes don't, so its labels and handles grow.
var zoom = zoom_for(Window.size())

fn zoom_for(window: (Int, Int)) -> F64 {
  if window.0 < 576 or window.1 < 520 { 1.7 } else { 1.0 }
}

task follow_the_window {
  loop {
    await Window.wait_for(["resize"])
    @zoom = zoom_for(Window.size())
  }
}

live in_hand = game.selected.map(club => game.layout[club])
live waiting = game.survey.seating.waiting_count()
live places = game.survey.seating.places()

live pins =
  marks.pins_for(game.survey, @in_hand.map(blanket => grip.handles(blanket)) else [], @zoom)

// How many of the lawn's units there are to a pixel.
fn scale(event: PointerEvent) -> F64 { F64(lawn.width) / max(event.width, 1.0) }

fn position(event: PointerEvent) -> Vector { Vector { x: event.x, y: event.y } * scale(event) }

fn press(event: PointerEvent) {
  tag = @pressed_tag.take()
  if event.button != 0 { return }

  steady.note_press()
  at = position(event)
  reach = scale(event) * if event.touch { 24.0 } else { 16.0 }
  if game.selected is some(club)
      and grip.handle_under(game.layout[club], at, @zoom) is some(handle) {
    game.grab(event.id, club, handle, at)
  } else if tag is some(club) {
    game.grab(event.id, club, :slide, at)
  } else if game.selected is some(club)
      and grip.handle_near(game.layout[club], at, reach) is some(handle) {
    game.grab(event.id, club, handle, at)
  } else if grip.blanket_at(game.layout, game.selected, at) is some(club) {
    game.grab(event.id, club, :slide, at)
  } else {
    game.select(none)
  }
}

pub view Board() {
  <svg
    id="lawn"
    viewBox="0 0 {lawn.width} {scenery.height}"
    role="group"
    aria-label="The lawn"
    style.--control-scale={@zoom}
    class.dragging={game.is_dragging}
    class.over={not game.round.is_open()}
    on.pointerdown={press(event)}
    on.pointermove={game.drag_to(event.id, position(event))}
    on.pointerup={game.drop(event.id)}
    on.pointercancel={game.lose(event.id)}
  >
    <scenery.Scenery/>
    <cloth.Blankets
      layout={game.layout}
      outlines={game.survey.seating.blankets}
      regions={game.survey.regions}
    />
    <marks.Hatching survey={game.survey} spotlight={ledger.spotlight}/>
    <weather.Sky gloom={game.round.gloom()} is_raining={game.round.is_raining()}/>
    if game.round.phase is :done(_) { <weather.Bunting colors={game.layout.size}/> }
    if peek.ghost is some(layout) { <cloth.Ghosts layout={layout}/> }
    if @in_hand is some(blanket) { <handles.Frame blanket={blanket}/> }
    <Guests/>
    <Tags/>
    <marks.Pins pins={@pins}/>
    if game.selected is some(club) and @in_hand is some(blanket) {
      <handles.Handles blanket={blanket} club={club}/>
    }
    if game.is_untouched and game.selected is none {
      <text class="prompt" x={lawn.width / 2} y="52">"Drag a blanket to begin"</text>
    }
    <Introduction/>
  </svg>
}

view Guests() {
  if @waiting > 0 {
    <text class="queue" x={lawn.width / 2} y={F64(lawn.height + 15) + 8.0 * @zoom}>
      "{@waiting} waiting for a seat"
    </text>
  }
  for number, place in @places key number {
    guest = game.picnic.guests.get(number) else continue
    <people.Person
      number={number}
      guest={guest}
      at={people.position_of(place, @waiting)}
      is_seated={place is :seated(_)}
      is_dimmed={ledger.spotlight is some(clubs) and clubs != guest.clubs}
      on.point={@pointed_at = if value { number } else { none }}
    />
  }
}

view Tags() {
  var name_widths = List.filled(max_clubs, 0.0)
  live positions = tags.positions(@name_widths, game.layout, game.survey.seating, @pins, @zoom)

  for club, name in game.picnic.club_names key club {
    at = @positions.get(club) else continue
    <tags.Tag
      name={name}
      name_width={@name_widths[club]}
      club={club}
      at={at}
      zoom={@zoom}
      is_selected={game.selected == Club(club)}
      on.measure={@name_widths[club] = value}
      on.press={@pressed_tag = Club(club)}
      on.select={game.select(Club(club))}
    />
  }
}

view Introduction() {
  if game.is_dragging { return }

  number = @pointed_at else return
  guest = game.picnic.guests.get(number) else return
  place = @places.get(number) else return

  <people.Bubble
    text="{guest.name}: {game.picnic.describe(guest.clubs)}"
    at={people.position_of(place, @waiting)}
    zoom={@zoom}
  />
}
