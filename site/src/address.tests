// Opening a link that has blankets. Copying one is in share.tests.
import test_tabs { BrowserTab, css, open_tab, role, wait }
import ./helpers {
  chess_after_small_move, chess_start, choir_at_first, forecast, hems, hold, is_chess_at, is_helped,
  kept_keys, link_to, link_with_chess_at, make_small_move, outcome, short_list, snapshot, stars,
  title, type_in, usual_blanket, with_blankets,
}

with test_tabs

const spoiled = "The blankets in that link couldn't be used."

test "a link that was only looked at isn't kept, and gives way to the next" {
  set_time_limit(120s)
  tab = open_tab(link_with_chess_at(200))
  tab.press("1")
  wait(5s)
  tab.reload()
  type_in(tab, short_list)
  expect is_chess_at(tab, (260.0, 200.0))
    and forecast(tab) == ["Rain in 3:00"]
    and kept_keys(tab) == []
  expect tab.is_disabled("Undo") and tab.count(role(:alert)) == 0

  for (address, y) in [
    (link_with_chess_at(400), 400),
    (link_to(short_list), 320),
    (link_with_chess_at(250), 250),
  ] {
    tab.visit(address)
    expect is_chess_at(tab, (260.0, F64(y)))
  }

  tab.visit("/#level-2")
  tab.back()
  expect is_chess_at(tab, (260.0, 250.0)) and kept_keys(tab) == []
}

test "once a link is played, a reload or Back finds the round" {
  set_time_limit(120s)
  tab = open_tab(link_with_chess_at(200))
  hold(tab, (260.0, 200.0), (260.0, 220.0))
  wait(5100ms)
  expect tab.address() == link_to(short_list) and is_chess_at(tab, (260.0, 220.0))
  tab.pointer_up()
  tab.click("Undo")
  expect is_chess_at(tab, (260.0, 200.0))

  make_small_move(tab)
  tab.reload()
  expect is_chess_at(tab, (260.0, 208.0)) and forecast(tab) == ["Rain in 2:55"]
  tab.visit("/#level-2")
  tab.back()
  expect is_chess_at(tab, (260.0, 208.0)) and forecast(tab) == ["Rain in 2:55"]
}

test "starting over leaves a link behind, and an edit takes its blankets along" {
  set_time_limit(120s)
  tab = open_tab(link_with_chess_at(200))
  tab.click("Start over")
  tab.reload()
  expect is_chess_at(tab, chess_start) and kept_keys(tab) == []

  tab.visit(link_with_chess_at(200))
  type_in(tab, "{short_list}\nDi: Chess")
  tab.reload()
  expect is_chess_at(tab, (260.0, 200.0)) and tab.texts(css(".count")) == ["3 of 4 seated"]
}

test "a link opens over a round that has been won" {
  winning = [usual_blanket(:rectangle, chess_start), usual_blanket(:oval, (400.0, 320.0))]
  tab = open_tab(with_blankets(link_to(short_list), winning))
  tab.click("Start the picnic")
  expect stars(tab) == "3 of 3 stars"
  tab.visit(link_with_chess_at(200))
  expect is_chess_at(tab, (260.0, 200.0))
    and outcome(tab) == []
    and forecast(tab) == ["Rain in 3:00"]
}

test "a link never moves a kept round's blanket, refunds its Peek or brings back dry weather" {
  set_time_limit(120s)
  tab = open_tab(link_to(short_list))
  make_small_move(tab)
  if each(false, true) {
    wait(181s)
  } else {
    wait(1s)
    tab.click("Peek")
  }

  before = snapshot(tab)
  for address in [link_with_chess_at(200), link_with_chess_at(328), link_with_chess_at(0)] {
    tab.visit(address)
    expect snapshot(tab) == before
    tab.visit("/#level-2")
    tab.visit(address)
    expect snapshot(tab) == before
    tab.reload()
    expect snapshot(tab) == before
  }
}

test "the player is asked before a link replaces a round, and can keep it" {
  set_time_limit(120s)
  tab = open_tab(link_to(short_list))
  make_small_move(tab)
  wait(10100ms)
  tab.visit(link_with_chess_at(200))
  tab.reload()
  wait(1m)
  expect tab.has_text(role(:dialog), "You have an unfinished round of this picnic.")
  match each(0..3) {
    0 => tab.click("Keep my round")
    1 => tab.press("escape")
    else => tab.back()
  }

  wait(5s)
  expect tab.count(role(:dialog)) == 0 and tab.address() == link_to(short_list)
  expect is_chess_at(tab, chess_after_small_move) and forecast(tab) == ["Rain in 2:45"]

  // There's nothing to ask if the link has the round's own blankets.
  tab.visit(link_with_chess_at(328))
  expect tab.count(role(:dialog)) == 0 and tab.address() == link_to(short_list)
}

test "choosing a link's blankets begins a new round in every tab" {
  set_time_limit(120s)
  first = open_tab(link_to(short_list))
  make_small_move(first)
  wait(10100ms)
  second = open_tab(link_with_chess_at(200))
  second.click("Use the link's")
  wait(5s)
  expect second.count(role(:dialog)) == 0 and second.is_disabled("Undo")
  second.reload()
  for tab in [first, second] {
    expect is_chess_at(tab, (260.0, 200.0)) and forecast(tab) == ["Rain in 3:00"]
    expect tab.count(role(:dialog)) == 0
  }
}

test "a link doesn't replace a round that this tab missed, or that couldn't be saved" {
  set_time_limit(120s)
  elsewhere = open_tab(link_to(short_list), browser: "other")
  make_small_move(elsewhere)

  tab = open_tab(link_to(short_list))
  if each(false, true) {
    tab.set_storage_full(true)
    make_small_move(tab)
  } else {
    key = kept_keys(elsewhere)[0]
    tab.store(:local, key, elsewhere.stored(:local, key), is_heard: false)
  }

  tab.visit(link_with_chess_at(200))
  expect is_chess_at(tab, chess_after_small_move) and tab.is_visible("Keep my round")
}

test "tabs share a link's round once either of them plays" {
  set_time_limit(120s)
  (plain, linked) = (open_tab(link_to(short_list)), open_tab(link_with_chess_at(200)))
  wait(1s)
  expect is_chess_at(plain, chess_start) and is_chess_at(linked, (260.0, 200.0))

  is_link_played = each(false, true)
  make_small_move(if is_link_played { linked } else { plain })
  wait(1s)
  linked.reload()
  expect is_chess_at(plain, (260.0, if is_link_played { 208.0 } else { 328.0 }))
  expect hems(linked) == hems(plain)
}

test "blankets that can't be used are left out, and the page says so" {
  set_time_limit(120s)
  tab = open_tab(link_with_chess_at(200))
  for address in [
    link_with_chess_at(0),
    link_with_chess_at(200).replace("260", "%zz"),
    link_with_chess_at(200) + "%E2",
  ] {
    tab.visit(address)
    expect is_chess_at(tab, chess_start) and tab.texts(role(:alert)) == [spoiled]
    tab.visit(link_with_chess_at(200))
    expect is_chess_at(tab, (260.0, 200.0)) and tab.count(role(:alert)) == 0
  }

  // These are the first level's own blankets, but for one that's a little lower.
  blankets = [
    usual_blanket(:rectangle, (260.0, 198.0)),
    usual_blanket(:oval, choir_at_first),
    usual_blanket(:hexagon, (450.0, 450.0)),
  ]

  tab.visit(with_blankets("/#level-1", blankets))
  expect tab.is_disabled("Start over") and tab.texts(role(:alert)) == [spoiled]
  tab.visit(with_blankets("/#level-99", blankets))
  expect title(tab) == ["1. Room for two clubs"] and tab.is_disabled("Start over")
  expect tab.texts(role(:alert)) == ["That link doesn't lead to a picnic, so here's another."]
}

test "a link's help goes when its blankets do, and never reaches a round that has the same ones" {
  set_time_limit(120s)
  helped = link_with_chess_at(328, is_helped: true)
  tab = open_tab("/")
  for address in [
    link_with_chess_at(328),
    link_to(short_list),
    link_with_chess_at(0, is_helped: true),
  ] {
    tab.visit(helped)
    expect is_helped(tab) and is_chess_at(tab, chess_after_small_move) and kept_keys(tab) == []
    tab.visit(address)
    expect not is_helped(tab)
  }

  make_small_move(tab)
  tab.visit(helped)
  expect not is_helped(tab)
    and is_chess_at(tab, chess_after_small_move)
    and tab.count(role(:dialog)) == 0
}
