// The picture of the picnic.
import ./game
import ./picture/cloth
import ./picture/people
import ./picture/scenery
import ./rules/lawn

pub view Board() {
  <svg id="lawn" viewBox="0 0 {lawn.width} {scenery.height}" role="group" aria-label="The lawn">
    <scenery.Scenery/>
    <cloth.Blankets layout={game.layout} outlines={game.survey.seating.blankets}/>
    <Guests/>
  </svg>
}

view Guests() {
  live waiting = game.survey.seating.waiting_count()

  if @waiting > 0 {
    <text class="queue" x={lawn.width / 2} y={lawn.height + 23}>
      "{@waiting} waiting for a seat"
    </text>
  }
  for number, place in game.survey.seating.places() key number {
    guest = game.picnic.guests.get(number) else continue
    <people.Person
      number={number}
      guest={guest}
      at={people.position_of(place, @waiting)}
      is_seated={place is :seated(_)}
    />
  }
}
