import random
import test_tabs { BrowserTab, css, open_blank_tab, open_tab }
import ./helpers {
  chess_at_first, choir_at_first, drag, hold, is_chess_at, is_choir_at, is_in_hand_at, link_to,
  number, pair_list, place_of, point, seated, size_in_hand, spans, usual_blanket, waiting,
  with_blankets,
}
import ./rules/blanket { Blanket }

with test_tabs

test "guests sit down while a blanket is still being dragged" {
  tab = open_tab("/")
  expect is_chess_at(tab, chess_at_first)
  hold(tab, (200.0, 130.0), (460.0, 130.0))
  expect is_chess_at(tab, (520.0, 190.0))
  expect seated(tab) == 10 and waiting(tab) == 3

  tab.pointer_up()
  point(tab, (100.0, 400.0))
  expect is_chess_at(tab, (520.0, 190.0))
}

test "a selected blanket is stretched by its handles, and turned by its knob" {
  tab = open_tab("/")
  drag(tab, (200.0, 130.0), (200.0, 230.0))
  drag(tab, (380.0, 290.0), (440.0, 310.0))
  expect spans(tab, 0, (140, 200, 440, 380))
  drag(tab, (290.0, 156.0), (500.0, 290.0))
  expect spans(tab, 0, (200, 140, 380, 440))
}

test "a press on the grass puts the handles away" {
  tab = open_tab("/")
  drag(tab, (200.0, 130.0), (200.0, 130.0))
  expect tab.count(css(".stretcher")) == 8
  drag(tab, (60.0, 500.0), (200.0, 500.0))
  expect tab.count(css(".stretcher")) == 0 and is_chess_at(tab, chess_at_first)
}

test "a blanket can't be dragged off the lawn" {
  tab = open_tab("/")
  drag(tab, (360.0, 120.0), (5.0, 740.0))
  expect is_chess_at(tab, (120.0, 550.0))
}

test "a second finger is ignored, and a touch that's interrupted puts the blanket back" {
  tab = open_blank_tab()
  tab.add_touch_screen()
  tab.visit("/")
  tab.finger_down(css("#lawn"), 200.0, 130.0)
  tab.finger_move(css("#lawn"), 200.0, 430.0)
  tab.finger_down(css("#lawn"), 640.0, 130.0, finger: 2)
  tab.finger_move(css("#lawn"), 200.0, 130.0, finger: 2)
  tab.finger_up(finger: 2)
  expect is_chess_at(tab, (260.0, 490.0)) and is_choir_at(tab, choir_at_first)

  tab.cancel_touch()
  expect is_chess_at(tab, chess_at_first)
}

test "a blanket can be picked up by its name tag" {
  tab = open_tab("/")
  expect tab.texts(css(".tag")) == ["Chess", "Choir", "Swimmers"]
  tab.click("Choir blanket")
  expect tab.attribute("Choir blanket", "aria-pressed") == "true"
  expect tab.attribute("Chess blanket", "aria-pressed") == "false"

  tab.hover("Chess blanket")
  tab.pointer_down()
  point(tab, (5.0, 700.0))
  tab.pointer_up()
  expect is_chess_at(tab, (120.0, 550.0))
}

test "only the main button picks up a blanket" {
  tab = open_tab("/")
  point(tab, (200.0, 130.0))
  tab.right_click(css("#lawn"))
  expect tab.count(css(".stretcher")) == 0
  drag(tab, (200.0, 130.0), (200.0, 130.0))
  expect tab.count(css(".stretcher")) == 8
}

test "on a large monitor, the rim of the arrow turns its blanket, and not the one beneath" {
  set_time_limit(120s)
  (width, height) = each((2560, 1310), (3840, 2030))
  tab = open_tab("/#level-1")
  tab.resize(width, height)
  drag(tab, (450.0, 450.0), (640.0, 400.0))
  drag(tab, (640.0, 254.0), (730.0, 254.0))
  expect is_choir_at(tab, choir_at_first) and is_in_hand_at(tab, (640.0, 400.0))
  expect tab.count(css(".bounds[transform$='rotate(32)']")) == 1
}

// The middle and the radius of each handle, as it shows on the screen, from the bottom one up.
fn drawn_handles(tab: BrowserTab) -> List<(Vector, F64)> {
  grass = tab.bounding_box(css(".grass"))
  scale = 900.0 / grass.width
  List.filled_by(9, i => {
    disc = css(":nth-child({i + 1} of g:has(> .stretcher, > .knob)) circle")
    box = tab.bounding_box(disc)
    middle = Vector { x: box.x + box.width / 2.0 - grass.x, y: box.y + box.height / 2.0 - grass.y }

    // The box leaves out the outer half of the rim, which is three units wide.
    radius = number(tab.attribute(disc, "r") else panic("a handle has a radius"))
    (middle * scale, box.width / 2.0 * scale * (radius + 1.5) / radius)
  })
}

test "in any window, a press just inside a handle's rim does what that handle does" {
  set_time_limit(240s)
  (width, height) = each((390, 844), (560, 1000), (1280, 500), (1280, 800), (3840, 2030))
  var rng = random.new(width + height)
  degrees = F64(rng.below(360))
  blanket = Blanket(:rectangle, (450.0, 320.0), (80.0, 200.0), degrees: degrees)
  beneath = Blanket(:oval, (450.0, 320.0), (600.0, 500.0))
  tab = open_tab(with_blankets(link_to(pair_list), [blanket, beneath]))
  tab.resize(width, height)
  tab.press("1")
  drawn = drawn_handles(tab)
  for i, (middle, radius) in drawn {
    // The arrow's nearest neighbor is toward the blanket's middle.
    inward = (blanket.center - middle).degrees()
    for angle in [inward, 360.0 * rng.float()] {
      from = middle + Vector.toward(angle) * (radius - 0.5)
      if drawn[i + 1..].any(((above, reach)) => (above - from).length() < reach + 0.5) { continue }

      to = from + (middle - blanket.center).turned(40.0) * 0.5
      wanted = grip.pull(blanket, grip.handles(blanket)[i].grip, from, to)
      hold(tab, (from.x, from.y), (to.x, to.y))
      (across, down) = size_in_hand(tab)
      expect is_in_hand_at(tab, (wanted.center.x, wanted.center.y))
      expect across.is_near(wanted.width, 1.0) and down.is_near(wanted.height, 1.0)
      tab.press("escape")
      tab.pointer_up()
    }
  }
}

test "the mark on a thin patch shows beside the dots, whichever way the patch lies" {
  set_time_limit(120s)
  var rng = random.new(each(0..3))
  tab = open_tab("/")
  for side in 0..4 {
    // The oval sticks out of the rectangle by a few units, on one side.
    degrees = F64(rng.below(90))
    shift = Vector.toward(degrees + 90.0 * F64(side)) * (8.0 + 8.0 * rng.float())
    rectangle = usual_blanket(:rectangle, (450.0, 320.0), degrees: degrees)
    oval = usual_blanket(:oval, (450.0 + shift.x, 320.0 + shift.y), degrees: degrees)
    tab.visit(with_blankets(link_to(pair_list), [rectangle, oval]))
    for key in ["1", "2"] {
      tab.press(key)
      (x, y) = place_of(tab, "g:has(> .pin-nobodys)")
      for (middle, radius) in drawn_handles(tab) {
        expect (middle - Vector { x, y }).length() > radius + 5.0
      }
    }
  }
}
