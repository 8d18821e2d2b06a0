import test_tabs { css, open_tab, role, wait }
import ./helpers {
  chess_at_first, corners, forecast, is_chess_at, is_helped, outcome, pick_level, saved_stars,
  seat_chess_singers, seat_swimming_singers, snapshot, title, win_by_help_alone, win_first_level,
}

with test_tabs

test "another picnic starts afresh, and Back returns to the last as it was left" {
  tab = open_tab("/")
  seat_chess_singers(tab)
  wait(10s)
  tab.click("Picnics")
  expect tab.texts(css(".level small"))[7] == "5 clubs, 15 guests"
  tab.click(css(".level b", text: "8. Wish upon it"))
  expect title(tab) == ["8. Wish upon it"] and tab.count(css(".tag")) == 5
  expect forecast(tab) == ["Rain in 7:00"] and tab.is_disabled("Undo")

  // The fifth blanket is in hand as we go back to a picnic that has only three.
  tab.press("5")
  tab.back()
  expect title(tab) == ["1. Room for two clubs"] and tab.count(css(".stretcher")) == 0
  expect tab.texts(css(".count")) == ["10 of 13 seated"] and forecast(tab) == ["Rain in 1:50"]
}

test "choosing the picnic that's under way keeps the blankets where they are" {
  tab = open_tab("/")
  seat_chess_singers(tab)
  tab.click("Picnics")
  tab.click(css(".level b", text: "1. Room for two clubs"))
  expect is_chess_at(tab, (476.0, 190.0))
}

test "Back changes the picnic, and leaves Help open" {
  tab = open_tab("/#level-1")
  pick_level(tab, 2)
  tab.click("Help")
  tab.back()
  expect title(tab) == ["1. Room for two clubs"] and tab.is_visible(role(:dialog, "How to play"))
}

test "choosing the picnic that has just been won starts it afresh, without its help" {
  tab = open_tab("/#level-1")
  win_by_help_alone(tab)
  pick_level(tab, 1)
  wait(5s)
  expect snapshot(tab) == snapshot(open_tab("/#level-1", browser: "new"))
  expect is_chess_at(tab, chess_at_first) and not is_helped(tab)
  expect outcome(tab) == [] and forecast(tab) == ["Rain in 2:00"]
}

test "the first surprise comes after the last" {
  tab = open_tab("/#surprise-999999")
  win_by_help_alone(tab)
  tab.click("Next picnic")
  expect title(tab) == ["Surprise picnic no. 0"]
}

test "the eighth picnic has no next, and once all are won, a visit begins at the first" {
  set_time_limit(120s)
  tab = open_tab("/")
  for level in 1..=8 {
    win_by_help_alone(tab)
    if level < 8 { tab.click("Next picnic") }
  }

  expect title(tab) == ["8. Wish upon it"]
  expect tab.texts(css(".outcome button")) == ["Play again", "More picnics"]
  expect title(open_tab("/")) == ["1. Room for two clubs"]
}

test "stars are saved, and the next visit begins at the first level that has none" {
  set_time_limit(120s)
  tab = open_tab("/")
  win_first_level(tab)
  expect title(tab) == ["1. Room for two clubs"]
  tab.click("Next picnic")
  expect title(tab) == ["2. Those who join everything"] and outcome(tab) == []

  later = open_tab("/")
  expect title(later) == ["2. Those who join everything"]
  expect saved_stars(later, 1) == 3 and saved_stars(later, 2) == 0
}

test "a worse round doesn't take stars away, and a lost one gives none" {
  set_time_limit(120s)
  tab = open_tab("/#level-1")
  for best in [2, 3] {
    seat_chess_singers(tab)
    wait(121s)
    expect saved_stars(tab, 1) == if best == 2 { 0 } else { 3 }
    tab.click("Carry on in the rain")
    seat_swimming_singers(tab)
    expect saved_stars(tab, 1) == best

    tab.click("Play again")
    win_first_level(tab)
    tab.click("Play again")
  }
}

test "a link that leads nowhere says so" {
  tab = open_tab("/#level-99")
  expect title(tab) == ["1. Room for two clubs"] and tab.count(role(:alert)) == 1
  tab.visit("/#level-4")
  expect title(tab) == ["4. Nobody has time for three"] and tab.count(role(:alert)) == 0
}

test "a surprise picnic is the same one after a reload" {
  tab = open_tab("/")
  tab.click("Picnics")
  tab.click("Surprise me")
  before = tab.texts(css("header > h2, .ledger li"))
  expect before[0].starts_with("Surprise picnic no. ") and before.size > 4
  tab.reload()
  expect tab.texts(css("header > h2, .ledger li")) == before
}

test "a level's picture gives away its answer only once it's won" {
  set_time_limit(120s)
  tab = open_tab("/")
  chess = ".level:first-child .dyed.club-0"
  tab.click("Picnics")
  expect corners(tab, chess).all(((_, y)) => y < 281.0)
  tab.click("Close")
  win_first_level(tab)
  tab.click("Picnics")
  expect corners(tab, chess).any(((_, y)) => y > 440.0)
}
