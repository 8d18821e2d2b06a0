import random
import test_tabs { BrowserTab, css, open_tab, wait }
import ./helpers {
  Snapshot, chess_after_small_move, chess_at_first, chess_start, choir_start, forecast, hems, hold,
  is_chess_at, kept_keys, lies_at, link_to, make_small_move, outcome, pick_level, press,
  seat_chess_singers, seat_swimming_singers, short_list, snapshot, stars, title, type_in,
  usual_blanket, win_first_level, with_blankets,
}

with test_tabs

const chess_moved_down = (260.0, 198.0)

test "a round comes back with its blankets, and its clock runs on from where it was" {
  set_time_limit(120s)
  tab = open_tab("/#level-8")
  tab.press("1")
  press(tab, "down", times: 5)
  tab.click("Peek")
  wait(10s)
  expect forecast(tab) == ["Rain in 6:35"]

  pick_level(tab, 1)
  wait(1m)
  tab.back()
  expect lies_at(tab, 0, (160.0, 230.0)) and forecast(tab) == ["Rain in 6:35"]
  wait(2100ms)
  tab.reload()
  expect lies_at(tab, 0, (160.0, 230.0)) and forecast(tab) == ["Rain in 6:33"]
  wait(2100ms)
  expect forecast(tab) == ["Rain in 6:31"]

  tab.click("Start over")
  expect tab.is_disabled("Undo") and kept_keys(tab) == []
  tab.reload()
  wait(5s)
  expect lies_at(tab, 0, (160.0, 190.0)) and forecast(tab) == ["Rain in 7:00"]
}

test "the rain outlasts a reload, and a win drops the round" {
  set_time_limit(120s)
  tab = open_tab("/#level-1")
  make_small_move(tab)
  wait(121s)
  tab.reload()
  pick_level(tab, 1)
  make_small_move(tab)
  expect outcome(tab) == ["Here comes the rain!"] and is_chess_at(tab, chess_moved_down)

  tab.click("Carry on in the rain")
  tab.reload()
  expect outcome(tab) == [] and forecast(tab) == ["Raining"]
  for key in ["1", "up"] { tab.press(key) }
  seat_chess_singers(tab)
  seat_swimming_singers(tab)
  expect stars(tab) == "2 of 3 stars" and kept_keys(tab) == []
  tab.reload()
  expect is_chess_at(tab, chess_at_first)
    and forecast(tab) == ["Rain in 2:00"]
    and outcome(tab) == []
}

test "laying out an unchanged list leaves the rain, and only Try again drops it" {
  set_time_limit(120s)
  tab = open_tab(link_to(short_list))
  make_small_move(tab)
  wait(181s)
  type_in(tab, short_list)
  expect outcome(tab) == ["Here comes the rain!"]
  pick_level(tab, 1)
  type_in(tab, short_list)
  expect outcome(tab) == ["Here comes the rain!"] and is_chess_at(tab, chess_after_small_move)

  tab.click("Try again")
  tab.reload()
  expect forecast(tab) == ["Rain in 3:00"] and is_chess_at(tab, chess_start)
}

test "a level that's being played again comes back, though the first visit didn't name it" {
  set_time_limit(120s)
  tab = open_tab("/")
  win_first_level(tab)
  tab.click("Play again")
  for key in ["1", "down", "down", "up"] { tab.press(key) }
  tab.reload()
  expect title(tab) == ["1. Room for two clubs"] and is_chess_at(tab, chess_moved_down)
}

test "a blanket that's in the air comes back where it was last put down" {
  tab = open_tab("/")
  make_small_move(tab)
  hold(tab, (200.0, 150.0), (200.0, 350.0))
  wait(3100ms)
  tab.reload()
  expect is_chess_at(tab, chess_moved_down) and forecast(tab) == ["Rain in 1:57"]
}

test "the twenty rounds that were played last are kept, and a look takes no place" {
  set_time_limit(240s)
  tab = open_tab("/")
  var left = List<Snapshot>()
  for seed in 0..21 {
    tab.visit("/#surprise-{seed}")
    make_small_move(tab)
    left.push(snapshot(tab))
  }

  tab.visit("/#surprise-21")
  tab.press("1")
  wait(5s)
  tab.visit("/#surprise-0")
  expect tab.is_disabled("Start over") and snapshot(tab) != left[0]
  for seed in 1..21 {
    tab.visit("/#surprise-{seed}")
    expect snapshot(tab) == left[seed]
  }

  // Playing the oldest again makes the next one the oldest.
  for seed in [1, 21] {
    tab.visit("/#surprise-{seed}")
    make_small_move(tab)
  }

  keys = kept_keys(tab)
  expect keys.size == 20 and keys.has("{prefix}surprise-1") and not keys.has("{prefix}surprise-2")
}

test "a round that's damaged, or is another picnic's, starts afresh, and the others stay" {
  tab = open_tab("/#level-8")
  make_small_move(tab)
  eighth = tab.stored(:local, "{prefix}level-8") else panic("the round wasn't kept")
  for damaged in [Text(""), "null", eighth.first_bytes(90), eighth] {
    tab.store(:local, "{prefix}level-1", damaged)
    tab.visit("/#level-1")
    expect is_chess_at(tab, chess_at_first) and forecast(tab) == ["Rain in 2:00"]
    tab.visit("/#level-8")
    expect lies_at(tab, 0, (160.0, 198.0))
  }
}

test "if storage is full, play goes on, and a copy that's out of date doesn't come back" {
  set_time_limit(120s)
  tab = open_tab("/#level-1")
  make_small_move(tab)
  tab.set_storage_full(true)
  tab.click("Peek")
  tab.press("down")
  wait(2100ms)
  expect is_chess_at(tab, (260.0, 206.0)) and forecast(tab) == ["Rain in 1:43"]
  expect kept_keys(tab) == []

  tab.set_storage_full(false)
  wait(1s)
  tab.reload()
  expect is_chess_at(tab, (260.0, 206.0)) and forecast(tab) == ["Rain in 1:42"]
}

test "two tabs on one picnic share its round, and don't count the time twice" {
  set_time_limit(120s)
  (first, second) = (open_tab("/#level-1"), open_tab("/#level-1"))
  make_small_move(first)
  wait(5100ms)
  expect is_chess_at(second, chess_moved_down)
  second.click("Peek")
  wait(5s)
  expect forecast(first) == ["Rain in 1:35"] and snapshot(second) == snapshot(first)
  expect first.is_enabled("Undo")

  // Undo can't erase what was done in the other tab.
  make_small_move(second)
  expect is_chess_at(first, (260.0, 206.0)) and first.is_disabled("Undo")
  first.click("Start over")
  wait(5s)
  expect is_chess_at(second, chess_at_first) and kept_keys(second) == []
}

test "two tabs on different picnics each keep their own round" {
  tabs = [open_tab("/#level-1"), open_tab("/#level-8")]
  for _ in 0..3 {
    for tab in tabs { make_small_move(tab) }
    wait(1s)
  }

  for tab in tabs {
    before = snapshot(tab)
    tab.reload()
    expect snapshot(tab) == before and tab.is_enabled("Start over")
  }
}

test "the clock of a tab that missed a save doesn't bring back its old round" {
  elsewhere = open_tab("/#level-1", browser: "other")
  make_small_move(elsewhere)
  elsewhere.click("Peek")
  newer = elsewhere.stored(:local, "{prefix}level-1")

  tab = open_tab("/#level-1")
  for key in ["1", "up"] { tab.press(key) }
  tab.store(:local, "{prefix}level-1", newer, is_heard: false)
  wait(2400ms)
  expect is_chess_at(tab, chess_moved_down) and forecast(tab) == ["Rain in 1:43"]
}

type Step = move | peek | pause | dawdle | carry_on | undo
type Way = reload | link | dialog | back | back_and_forward

fn take_step(tab: BrowserTab, step: Step, club: Int) {
  match step {
    :move => for key in ["{club}", "down", "e", "shift+right"] { tab.press(key) }
    :peek => if tab.is_enabled("Peek") { tab.click("Peek") }
    :pause => wait(7s)
    :dawdle => wait(100s)
    :carry_on => if tab.is_visible("Carry on in the rain") { tab.click("Carry on in the rain") }
    :undo => tab.press("ctrl+z")
  }
}

test "whatever was played, and however the player leaves and comes back, it's as it was" {
  set_time_limit(120s)
  seed = each(0..6)
  var rng = random.new(seed)
  address = [Text("/#level-1"), "/#surprise-7", link_to(short_list)][seed % 3]
  tab = open_tab("/#level-2")
  make_small_move(tab)
  tab.visit(address)
  take_step(tab, :move, 1)
  for way in Way.all {
    for _ in 0..3 {
      take_step(tab, Step.all[rng.below(Step.all.size)], 1 + rng.below(2))
    }

    before = snapshot(tab)
    match way {
      :reload => tab.reload()
      :back_and_forward => {
        tab.back()
        wait(20s)
        tab.forward()
      }
      :link | :dialog | :back => {
        pick_level(tab, 2)
        wait(20s)
        if way == :back {
          tab.back()
        } else if way == :dialog and address == "/#level-1" {
          pick_level(tab, 1)
        } else {
          tab.visit(address)
        }
      }
    }

    expect snapshot(tab) == before
  }
}

// Each of these could be an edit of another, by a club or by a guest.
const related: List<Text> = [
  short_list,
  "Eve: Chess\nFlo: Chess, Judo",
  "Bo: Darts, Yoga\nGus: Yoga",
]

test "no list or link replaces a round that was played, unless the player agrees" {
  set_time_limit(240s)
  var rng = random.new(each(0..5)), played = Map<Text, Snapshot>(), asked = 0
  tab = open_tab("/")
  for turn in 0..14 {
    list = related[rng.below(related.size)]
    if rng.below(3) > 0 {
      type_in(tab, list)
    } else {
      middles = [(260.0, F64(200 + turn)), choir_start]
      tab.visit(with_blankets(link_to(list), middles.map(at => usual_blanket(:oval, at))))
    }

    if played.get(list) is some(left) { expect snapshot(tab) == left }
    if tab.is_visible("Keep my round") {
      asked += 1
      before = snapshot(tab)
      match rng.below(3) {
        0 => tab.click("Keep my round")
        1 => tab.press("escape")
        else => {
          tab.click(css("dialog .primary"))
          expect hems(tab) != before.0
          played.swap_remove(list)
        }
      }
    }

    if rng.below(4) > 0 {
      take_step(tab, :move, 1 + rng.below(2))
      wait(2100ms)
      played[list] = snapshot(tab)
    }
  }

  expect asked > 0
}
