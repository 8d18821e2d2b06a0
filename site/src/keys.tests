import test_tabs { css, open_tab, role }
import ./helpers {
  chess_at_first, choir_at_first, drag, hold, is_chess_at, is_choir_at, link_to, point, short_list,
  size_in_hand, spans,
}

with test_tabs

test "the keys slide, stretch and turn the blanket that was picked up" {
  tab = open_tab("/")
  tab.press("right")
  expect is_chess_at(tab, chess_at_first)

  for key in ["1", "right", "right", "down"] { tab.press(key) }
  expect is_chess_at(tab, (276.0, 198.0))
  for key in ["shift+right", "shift+down"] { tab.press(key) }
  expect spans(tab, 0, (148, 116, 404, 280))
  for _ in 0..30 { tab.press("e") }
  expect spans(tab, 0, (194, 70, 358, 326))

  for key in ["escape", "left", "4"] { tab.press(key) }
  expect spans(tab, 0, (194, 70, 358, 326)) and tab.count(css(".stretcher")) == 0
}

test "a blanket that a turn made smaller is its old size when it's turned back" {
  set_time_limit(120s)
  tab = open_tab(link_to(short_list))
  for (key, times) in [("2", 1), ("up", 28), ("right", 17), ("1", 1), ("shift+right", 45)] {
    helpers.press(tab, key, times: times)
  }

  expect size_in_hand(tab) == (900.0, 180.0)
  helpers.press(tab, "e", times: 30)
  expect size_in_hand(tab).0 <= 640.0 and spans(tab, 0, (386, 0, 514, 640))
  tab.reload()
  tab.press("1")
  helpers.press(tab, "q", times: 30)
  expect size_in_hand(tab) == (900.0, 180.0)
}

test "a blanket that another shape made smaller is its old size in its old shape" {
  set_time_limit(120s)
  tab = open_tab(link_to(short_list))
  for (key, times) in [
    ("1", 1), ("left", 18), ("2", 1), ("e", 15), ("shift+right", 18), ("shift+up", 20),
  ] {
    helpers.press(tab, key, times: times)
  }

  expect size_in_hand(tab) == (528.0, 500.0)
  tab.click("Rectangle")
  expect size_in_hand(tab).0 < 480.0 and size_in_hand(tab).1 < 450.0
  tab.click("Oval")
  expect size_in_hand(tab) == (528.0, 500.0)
}

test "tabbing to a name tag picks up its blanket" {
  tab = open_tab("/")
  tab.focus("Choir blanket")
  tab.press("up")
  expect is_choir_at(tab, (640.0, 182.0))
}

test "a drag is one step to undo, and a press that moves nothing is none" {
  tab = open_tab("/")
  drag(tab, (200.0, 130.0), (200.0, 130.0))
  expect tab.is_disabled("Undo") and tab.is_disabled("Redo")

  hold(tab, (200.0, 130.0), (220.0, 130.0))
  point(tab, (250.0, 160.0))
  tab.pointer_up()
  tab.click("Undo")
  expect is_chess_at(tab, chess_at_first) and tab.is_disabled("Undo")
  tab.press("ctrl+shift+z")
  expect is_chess_at(tab, (310.0, 220.0)) and tab.is_disabled("Redo")
}

test "a key that's held down is one step to undo" {
  tab = open_tab("/")
  tab.press("1")
  tab.press("down")
  tab.key_down("right")
  for _ in 0..4 { tab.key_repeat("right") }
  tab.key_up("right")
  expect is_chess_at(tab, (300.0, 198.0))
  tab.press("ctrl+z")
  expect is_chess_at(tab, (260.0, 198.0))
}

test "Escape or Undo calls off a drag, and other keys wait for it" {
  tab = open_tab("/")
  for key in ["escape", "ctrl+z"] {
    hold(tab, (200.0, 130.0), (200.0, 330.0))
    for other in ["2", "right"] { tab.press(other) }
    expect is_chess_at(tab, (260.0, 390.0)) and is_choir_at(tab, choir_at_first)
    tab.press(key)
    point(tab, (300.0, 330.0))
    tab.pointer_up()
    expect is_chess_at(tab, chess_at_first) and tab.is_disabled("Undo")
  }
}

test "the keys leave the blankets alone while Help is open" {
  tab = open_tab("/")
  tab.press("1")
  tab.click("Help")
  expect tab.is_visible(role(:dialog, "How to play"))
  tab.press("right")
  tab.click("Back to the lawn")
  expect is_chess_at(tab, chess_at_first) and tab.count(role(:dialog)) == 0
}
