import ./scenery

test "a queue of any length fits on the path, with nobody on top of anybody" {
  radius = F64(guest_radius)
  for waiting in 1..=max_guests {
    spots = List.filled_by(waiting, turn => position_of(:waiting(turn), waiting))
    for turn, spot in spots {
      expect radius <= spot.x <= F64(lawn.width) - radius
      expect F64(lawn.height) + radius <= spot.y <= F64(scenery.height) - radius
      for earlier in spots[..turn] { expect (spot - earlier).length() >= 2.0 * radius }
    }
  }
}
