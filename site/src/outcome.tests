import random
import test_tabs { BoundingBox, css, open_tab, wait }
import ./helpers {
  chess_at_first, chess_start, choir_start, drag, forecast, goals_met, hold, is_chess_at, link_to,
  outcome, pair_list, point, seat_chess_singers, seat_swimming_singers, stars, usual_blanket,
  waiting, with_blankets,
}

with test_tabs

test "the clock starts at the first move, and stops for Help and for a hidden tab" {
  tab = open_tab("/")
  tab.press("1")
  wait(30s)
  expect forecast(tab) == ["Rain in 2:00"]

  tab.press("right")
  wait(10100ms)
  expect forecast(tab) == ["Rain in 1:50"]

  tab.click("Help")
  wait(5m)
  tab.click("Back to the lawn")
  tab.hide()
  wait(5m)
  tab.show()
  wait(5100ms)
  expect forecast(tab) == ["Rain in 1:45"]
}

test "a perfect layout wins three stars, and then the blankets and the clock stay still" {
  set_time_limit(120s)
  tab = open_tab("/")
  seat_chess_singers(tab)
  wait(20100ms)
  expect goals_met(tab) == [] and outcome(tab) == []
  seat_swimming_singers(tab)
  expect outcome(tab) == ["A perfect picnic!"] and stars(tab) == "3 of 3 stars"
  expect goals_met(tab).size == 3
  expect tab.has_text(css(".outcome"), "with 1:40 to spare") and waiting(tab) == 0

  for key in ["1", "left", "ctrl+z"] { tab.press(key) }
  wait(5m)
  expect is_chess_at(tab, (476.0, 190.0)) and forecast(tab) == ["Rain in 1:40"]

  tab.click("Play again")
  expect is_chess_at(tab, chess_at_first) and forecast(tab) == ["Rain in 2:00"]
  expect outcome(tab) == [] and tab.is_disabled("Undo")
}

test "with a patch that's nobody's, the picnic can still start, for two stars" {
  tab = open_tab("/")
  drag(tab, (450.0, 450.0), (640.0, 260.0))
  drag(tab, (200.0, 130.0), (430.0, 130.0))
  expect outcome(tab) == ["Everyone has a seat"]
  expect tab.has_text(css(".outcome"), "2 patches belong to nobody")
  expect goals_met(tab) == ["Seat everyone", "Beat the rain"]

  tab.click("Start the picnic")
  expect outcome(tab) == ["Seated before the rain"] and stars(tab) == "2 of 3 stars"

  // The picnic has started, so the blankets stay put.
  drag(tab, (400.0, 130.0), (200.0, 130.0))
  expect is_chess_at(tab, (490.0, 190.0))
}

test "the rain stops play, and carrying on in it costs a star" {
  set_time_limit(120s)
  tab = open_tab("/")
  seat_chess_singers(tab)
  wait(119s)
  expect outcome(tab) == [] and tab.count(css(".rain")) == 0
  wait(2s)
  expect outcome(tab) == ["Here comes the rain!"] and tab.count(css(".rain")) == 1
  expect tab.has_text(css(".outcome"), "3 guests are still") and forecast(tab) == ["Raining"]

  seat_swimming_singers(tab)
  expect waiting(tab) == 3

  tab.click("Carry on in the rain")
  seat_swimming_singers(tab)
  expect stars(tab) == "2 of 3 stars" and goals_met(tab) == ["Seat everyone", "Waste no patch"]
}

test "if everyone has a seat when the time runs out, the round ends by itself" {
  set_time_limit(120s)
  tab = open_tab(link_to(pair_list))
  drag(tab, choir_start, (400.0, 320.0))
  wait(149s)
  expect outcome(tab) == ["Everyone has a seat"]
  wait(2s)
  expect outcome(tab) == ["Seated before the rain"] and stars(tab) == "2 of 3 stars"
  expect tab.has_text(css(".outcome"), "with 1 patch wasted")
}

test "a win in the rain, with a patch that's nobody's, earns one star" {
  set_time_limit(120s)
  tab = open_tab(link_to(pair_list))
  drag(tab, choir_start, (600.0, 320.0))
  wait(151s)
  tab.click("Carry on in the rain")
  drag(tab, (600.0, 320.0), (400.0, 320.0))
  tab.click("Start the picnic")
  expect outcome(tab) == ["Soggy sandwiches all round"] and stars(tab) == "1 of 3 stars"
}

test "a blanket that's being dragged when the rain comes is put down where it is" {
  set_time_limit(120s)
  tab = open_tab("/")
  hold(tab, (200.0, 130.0), (200.0, 230.0))
  wait(121s)
  point(tab, (300.0, 330.0))
  tab.pointer_up()
  expect is_chess_at(tab, (260.0, 290.0)) and outcome(tab) == ["Here comes the rain!"]

  tab.click("Try again")
  expect is_chess_at(tab, chess_at_first) and tab.count(css(".rain")) == 0
}

fn is_in_window(box: BoundingBox, width: Int, height: Int) -> Bool {
  0.0 <= box.x <= F64(width) - box.width and 0.0 <= box.y <= F64(height) - box.height
}

test "in a short window, the card leaves the patch in view, and its dot can be pulled" {
  set_time_limit(120s)
  height = each(530, 585)
  tab = open_tab(link_to(pair_list))
  tab.resize(1280, height)
  drag(tab, chess_start, (450.0, 540.0))
  drag(tab, choir_start, (450.0, 550.0))
  wait(1s)
  expect tab.has_text(css(".outcome"), "Tidy up") and tab.count(css(".stretcher")) == 8
  expect is_in_window(tab.bounding_box("Start the picnic"), 1280, height)
  for box in tab.bounding_boxes(css(".grass, .pin, .stretcher")) {
    expect is_in_window(box, 1280, height) and not box.overlaps(tab.bounding_box(css(".outcome")))
  }

  pin = tab.bounding_box(css(".pin"))
  expect not tab.bounding_boxes(css(".stretcher")).any(dot => dot.overlaps(pin))

  drag(tab, (450.0, 630.0), (450.0, 590.0))
  expect stars(tab) == "3 of 3 stars"
}

// Pins and handles reach furthest past the lawn when blankets lie along its bottom edge.
const along_the_bottom = [
  usual_blanket(:rectangle, (450.0, 540.0)),
  usual_blanket(:oval, (450.0, 550.0)),
]

test "while blankets can be moved, no card covers the lawn, a pin or a handle, in any window" {
  set_time_limit(240s)
  var rng = random.new(each(0..4))
  tab = open_tab(with_blankets(link_to(pair_list), along_the_bottom))
  tab.press("2")
  wait(1s)
  for _ in 0..25 {
    // Small windows are the likelier.
    (across, down) = (rng.float(), rng.float())
    tab.resize(
      320 + (3500.0 * across * across).to_int_clamped(),
      250 + (1900.0 * down * down).to_int_clamped(),
    )
    card = tab.bounding_box(css(".outcome"))
    expect not tab.bounding_boxes(css(".grass, .pin, .stretcher, .knob"))
      .any(box => box.overlaps(card))
    expect tab.count(css(".pin")) == 1 and not tab.overflows_horizontally(css("html"))
  }
}

test "the notice that a link was copied doesn't come up over the lawn" {
  set_time_limit(120s)
  tab = open_tab(link_to(pair_list))
  for (width, height) in [(1280, 450), (900, 400), (1280, 800), (844, 390), (390, 600)] {
    tab.resize(width, height)
    tab.click("Copy link")
    wait(1s)
    expect not tab.bounding_box(css(".toast")).overlaps(tab.bounding_box(css(".grass")))
    tab.click("Dismiss")
  }
}
