import test_tabs { BrowserTab, css, open_tab, role, wait }
import ./helpers {
  agree_to_help, chess_at_first, chess_raised, chess_start, choir_start, drag, finding, forecast,
  found, goals_met, hems, hold, is_chess_at, is_helped, lay_one, link_to, looking, make_small_move,
  nearly_win_first_level, outcome, pair_list, perfect, pick_level, place_of, saved_stars,
  short_list, size_in_hand, stars, type_in, win_by_help_alone, win_first_level,
}
import ./rounds

with test_tabs

// The clubs whose blankets are moved by these steps.
fn moved_by(tab: BrowserTab, steps: fn()) -> List<Int> {
  before = hems(tab)
  steps()
  after = hems(tab)
  List.filled_by(before.size, club => Int(club)).filter(club => before[club] != after[club])
}

test "the first help asks, cancelling changes nothing, and a helped win earns one star" {
  set_time_limit(120s)
  tab = open_tab(link_to(short_list))
  expect found(tab) == perfect
  tab.click("Peek")
  expect moved_by(tab, () => {
    tab.click(lay_one)
    expect tab.has_text(role(:dialog), "earns just one star")
    wait(1m)
    tab.click("Cancel")
  }) == []

  expect forecast(tab) == ["Rain in 2:45"] and tab.count(css(".lost, .helped")) == 0

  expect moved_by(tab, () => agree_to_help(tab)) == [0]
  expect forecast(tab) == ["Rain in 2:45"] and tab.count(css(".lost")) == 2
  expect tab.is_visible("You've had help, so this round earns one star.")
  if outcome(tab) != ["Seated, with a helping hand"] { tab.click(lay_one) }
  expect tab.texts(css(".count")) == ["3 of 3 seated"] and stars(tab) == "1 of 3 stars"
  expect tab.has_text(css(".outcome"), "no patch is wasted.")
  expect tab.texts(css(".outcome .why")) == ["A helped round earns one star."]
  expect goals_met(tab) == ["Seat everyone"] and tab.is_disabled(lay_one)
}

test "help lays the selected blanket and then the first, and never lowers saved stars" {
  set_time_limit(120s)
  tab = open_tab("/#level-1")
  tab.press("3")
  expect moved_by(tab, () => agree_to_help(tab)) == [2]
  expect size_in_hand(tab) == (360.0, 280.0) and place_of(tab, ".bounds") == (670.0, 320.0)
  expect moved_by(tab, () => tab.click(lay_one)) == [0]
  expect moved_by(tab, () => tab.click(lay_one)) == [1]
  expect stars(tab) == "1 of 3 stars" and saved_stars(tab, 1) == 1

  tab.click("Play again")
  for button in [lay_one, "Cancel", "Peek"] { tab.click(button) }
  win_first_level(tab)
  expect stars(tab) == "3 of 3 stars"

  tab.click("Play again")
  agree_to_help(tab)
  for _ in 0..2 { tab.click(lay_one) }
  expect stars(tab) == "1 of 3 stars" and saved_stars(tab, 1) == 3
}

test "help is one move, which starts the clock and can be undone" {
  tab = open_tab("/#level-1")
  tab.click(lay_one)
  tab.press("escape")
  wait(5s)
  expect forecast(tab) == ["Rain in 2:00"] and tab.is_disabled("Start over")

  agree_to_help(tab)
  wait(5100ms)
  expect forecast(tab) == ["Rain in 1:55"]
  tab.click("Undo")
  expect is_chess_at(tab, chess_at_first) and tab.is_disabled("Undo")
}

test "the L key helps once for each press, and not during a drag" {
  tab = open_tab("/#level-1")
  hold(tab, (200.0, 130.0), (200.0, 140.0))
  tab.press("l")
  expect tab.is_disabled(lay_one) and tab.count(role(:dialog)) == 0
  tab.pointer_up()

  tab.press("l")
  expect moved_by(tab, () => tab.click("Yes, lay one")) == [0]

  // Turning it and turning it back leaves it in place, though -8 degrees has become 352.
  for key in ["q", "e"] { tab.press(key) }
  expect moved_by(tab, () => {
    tab.key_down("l")
    tab.key_repeat("l")
    tab.key_up("l")
  }) == [1]
}

test "asking leaves the same blanket in hand, whichever tag had the focus" {
  tab = open_tab("/#level-1")
  tab.focus("Chess blanket")
  for key in ["3", "l", "escape"] { tab.press(key) }
  expect tab.attribute("Swimmers blanket", "aria-pressed") == "true"
}

test "help waits while the rain has stopped play, and works in the rain" {
  set_time_limit(120s)
  tab = open_tab("/#level-1")
  make_small_move(tab)
  wait(121s)
  tab.press("l")
  expect tab.is_disabled(lay_one) and tab.count(role(:dialog)) == 0

  tab.click("Carry on in the rain")
  agree_to_help(tab)
  for _ in 0..2 { tab.click(lay_one) }
  expect stars(tab) == "1 of 3 stars"
}

test "Help explains the search and the button, and lists its key" {
  tab = open_tab("/")
  tab.click("Help")
  expect tab.has_text(role(:dialog), "a helped round earns just one star")
  expect tab.has_text(role(:dialog), "the page looks for a layout")
  tab.click(css("summary"))
  expect tab.has_text(css("details"), lay_one)
}

test "the question goes if its picnic does" {
  tab = open_tab("/#level-2")
  pick_level(tab, 1)
  tab.click(lay_one)
  tab.back()
  expect tab.count(role(:dialog)) == 0 and tab.is_disabled("Start over")
}

test "every level, and a surprise, can be won by help alone" {
  set_time_limit(120s)
  number = each(1..=9)
  tab = open_tab(if number == 9 { "/#surprise-7" } else { "/#level-{number}" })
  win_by_help_alone(tab)
}

fn take_help_and_undo(tab: BrowserTab) {
  agree_to_help(tab)
  tab.click("Undo")
}

test "help outlasts Undo and a reload, but not starting over" {
  set_time_limit(120s)
  starts_over = each(false, true)
  tab = open_tab("/#level-1")
  take_help_and_undo(tab)
  tab.reload()
  expect is_chess_at(tab, chess_at_first) and is_helped(tab)
  if starts_over { tab.click("Start over") }
  win_first_level(tab)
  expect stars(tab) == if starts_over { "3 of 3 stars" } else { "1 of 3 stars" }
}

test "help stays with its own picnic, through the rain, until Try again" {
  set_time_limit(120s)
  tab = open_tab("/#level-1")
  take_help_and_undo(tab)
  tab.visit("/#level-2")
  expect not is_helped(tab)
  tab.back()
  wait(121s)
  tab.reload()
  expect is_helped(tab)
  tab.click("Try again")
  expect not is_helped(tab)
}

test "an edit carries help over with the blankets, even after a win" {
  set_time_limit(120s)
  tab = open_tab(link_to(short_list))
  expect found(tab) == perfect
  agree_to_help(tab)
  if tab.is_enabled(lay_one) { tab.click(lay_one) }
  expect stars(tab) == "1 of 3 stars"

  before = hems(tab)
  type_in(tab, "{short_list}\nDi: Swim")
  expect finding(tab) == looking and found(tab) == perfect
  expect hems(tab)[..2] == before and forecast(tab) == ["Rain in 3:30"]

  // Swim starts on top of Chess, and there's bare grass in the bottom left corner.
  tab.reload()
  tab.press("3")
  drag(tab, (450.0, 500.0), (130.0, 600.0))
  expect tab.has_text(css(".outcome"), "no patch is wasted") and stars(tab) == "1 of 3 stars"
}

test "an edit keeps a round helped even if every blanket is at its start" {
  set_time_limit(120s)
  tab = open_tab(link_to("{short_list}\nDi: Swim, Choir"))
  expect found(tab) == perfect
  take_help_and_undo(tab)
  type_in(tab, "{short_list}\nDi, Ed: Swim, Choir")
  tab.reload()
  expect is_helped(tab) and forecast(tab) == ["Rain in 3:30"]

  // A list that isn't an edit takes no help along.
  type_in(tab, "Eve: Judo")
  expect not is_helped(tab)
  tab.back()
  tab.click("Start over")
  expect not is_helped(tab)
}

test "another tab shares the help, and starting over there leaves nothing to redo" {
  set_time_limit(120s)
  (first, second) = (open_tab("/#level-1"), open_tab("/#level-1"))
  second.click(lay_one)
  take_help_and_undo(first)
  wait(1s)
  expect is_helped(second) and second.count(role(:dialog)) == 0 and first.is_enabled("Redo")

  second.click("Start over")
  wait(1s)
  expect not is_helped(first) and first.is_disabled("Redo")
}

test "a tab that missed another's help can't win more stars, or save over it" {
  set_time_limit(120s)
  key = "{rounds.prefix}level-1"
  elsewhere = open_tab("/#level-1", browser: "other")
  take_help_and_undo(elsewhere)

  tab = open_tab("/#level-1")
  wins = each(false, true)
  if wins { nearly_win_first_level(tab, 1) }

  tab.store(:local, key, elsewhere.stored(:local, key), is_heard: false)
  if wins {
    tab.press("up")
    expect stars(tab) == "1 of 3 stars"
  } else {
    tab.click("Peek")
    tab.reload()
    expect is_helped(tab)
  }
}

test "a tab that missed another's help earns one star by Start the picnic too" {
  key = "{rounds.prefix}guests-{pair_list}"
  elsewhere = open_tab(link_to(pair_list), browser: "other")
  _ = found(elsewhere)
  take_help_and_undo(elsewhere)

  tab = open_tab(link_to(pair_list))
  drag(tab, choir_start, (400.0, 320.0))
  tab.store(:local, key, elsewhere.stored(:local, key), is_heard: false)
  tab.click("Start the picnic")
  expect stars(tab) == "1 of 3 stars"
}

test "an edit's help reaches an unfinished round only with the other list's blankets" {
  set_time_limit(120s)
  tab = open_tab(link_to(short_list))
  drag(tab, chess_start, chess_raised)
  type_in(tab, "{short_list}\nDi: Swim")
  expect found(tab) == perfect
  agree_to_help(tab)
  type_in(tab, short_list)
  agrees = each(false, true)
  tab.click(if agrees { "Use the other list's blankets" } else { "Keep my round" })
  tab.reload()
  expect is_helped(tab) == agrees and is_chess_at(tab, chess_raised) == not agrees
}
