import ../rules/levels

test "in each level's answer, a tag is on its own blanket's hem and clear of the guests" {
  for picnic in levels.all {
    answer = picnic.answer else panic("every level has an answer")
    seating = picnic.survey(answer).seating
    crowd = seating.seats.filter_map(seat => seat.map(point => Vector.at(point)))
    for club, at in positions(picnic.club_names, answer, seating) {
      expect distance_outside(seating.blankets[club], at).abs() < 10.0
      expect room_at(at, half_width(picnic.club_names[club]), crowd) > 26.0
    }
  }
}
