import ../rules/levels

test "in each level's answer, a tag is on its own blanket's hem and clear of the guests" {
  for picnic in levels.all {
    answer = picnic.answer else panic("every level has an answer")
    seating = picnic.survey(answer).seating
    widths = picnic.club_names.map(name => 8.4 * F64(name.char_count()))
    for club, at in positions(widths, answer, seating, 1.0) {
      expect distance_outside(seating.blankets[club], at).abs() < 10.0
      expect room_at(at, Vector { x: half_width(widths[club]), y: 12.0 }, crowd_of(seating))
        >= F64(lawn.guest_radius)
    }
  }
}
