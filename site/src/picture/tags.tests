import random
import ../rules/blanket { Shape }
import ../rules/levels
import ../rules/picnic { Layout }
import ../rules/samples { typed }
import ./marks { pins_for }

test "in each level's perfect layout, a tag is on its own blanket's hem and clear of the guests" {
  for picnic in levels.all {
    layout = picnic.perfect_layout else panic("every level has a perfect layout")
    seating = picnic.survey(layout).seating
    widths = picnic.club_names.map(name => 8.4 * F64(name.char_count()))
    for club, at in positions(widths, layout, seating, [], 1.0) {
      expect distance_outside(seating.blankets[club], at).abs() < 10.0
      expect room_at(at, Vector { x: half_width(widths[club]), y: 12.0 }, crowd_of(seating))
        >= F64(lawn.guest_radius)
    }
  }
}

// Whether a box and a pin, with its rim, have no ground in common.
fn is_clear(at: Vector, half: Vector, pin: Vector, zoom: F64) -> Bool {
  nearest = Vector {
    x: pin.x.clamp(at.x - half.x, at.x + half.x),
    y: pin.y.clamp(at.y - half.y, at.y + half.y),
  }

  (nearest - pin).length() >= 14.0 * zoom
}

test "in a tangle that's full of pins, each tag is by its hem, and clear of the pins and tags" {
  var rng = random.new(each(0..30))
  zoom = each(1.0, 1.7)
  layout = List.filled_by(5, club => {
    at = (300.0 + 300.0 * rng.float(), 220.0 + 200.0 * rng.float())
    size = (300.0 + 400.0 * rng.float(), 150.0 + 250.0 * rng.float())
    Blanket(Shape.all[club], at, size, degrees: 360.0 * rng.float()).kept_on_lawn()
  })

  survey = typed([("ABCDE", 3), ("A", 5), ("BD", 5)]).survey(Layout(layout))
  pins = pins_for(survey, [], zoom)
  half = Vector { x: 49.0, y: 12.0 } * zoom
  found = positions(List.filled(5, 80.0), layout, survey.seating, pins, zoom)
  expect pins.size >= 10
  for club, at in found {
    expect distance_outside(survey.seating.blankets[club], at).abs() <= half.length()
    expect pins.all(pin => is_clear(at, half, pin.at, zoom))
    expect found[..club].all(
      other => (other.x - at.x).abs() >= 2.0 * half.x or (other.y - at.y).abs() >= 2.0 * half.y
    )
  }
}

test "a tag steps off the hem of a blanket that's too small for both it and a pin" {
  layout = [Blanket(:oval, (450.0, 320.0), (80.0, 80.0))]
  survey = typed([("A", 2)]).survey(Layout(layout))
  pin = Pin { patch: survey.patches[0], at: layout[0].center }
  at = positions([80.0], layout, survey.seating, [pin], 1.7)[0]
  expect is_clear(at, Vector { x: 49.0, y: 12.0 } * 1.7, pin.at, 1.7)
}
