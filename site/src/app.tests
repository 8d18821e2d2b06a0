import test_tabs { BrowserTab, css, open_tab }
import ./helpers { corners, drag, link_to, seated, spot_of, waiting }
import ./rules/ruler { depth }
import ./rules/samples { list_of, mixes_of }

with test_tabs

test "at first, those in one club sit down and those in two wait" {
  tab = open_tab("/")
  expect tab.count(css(".dye")) == 3
  expect seated(tab) == 8 and waiting(tab) == 5
  expect tab.texts(css(".count")) == ["8 of 13 seated"]
  expect tab.texts(css(".queue")) == ["5 waiting for a seat"]
}

test "a guest is as large as their seat, and their ring has a share for each club" {
  tab = open_tab("/")
  expect tab.attribute(css("[data-name=Kofi] .body"), "r") == "20"
  for (club, offset) in [(1, "0"), (2, "-1")] {
    share = css("[data-name=Kofi] .club-{club}")
    expect tab.attribute(share, "pathLength") == "2"
      and tab.attribute(share, "stroke-dasharray") == "1 1"
    expect tab.attribute(share, "stroke-dashoffset") == offset
  }
}

test "each blanket is dyed with its own club's weave" {
  tab = open_tab("/")
  for club in 0..3 {
    expect tab.attribute(css(".club-{club} > .dye"), "fill") == "url(#weave-{club})"
    expect tab.attribute(css(".club-{club} > pattern"), "id") == "weave-{club}"
  }
}

// Forty guests, in every mix of five clubs. The first club's name is as long as one can be.
fn open_largest() -> BrowserTab {
  mixes = mixes_of("ABCDE")
  var list = list_of((mixes + mixes[..8]).map(mix => (mix, 1)))
  for name in ["Amateur dramatic society", "Birders", "Cooks", "Divers", "Editors"] {
    list = list.replace(name.first_bytes(1), name)
  }

  open_tab(link_to(list))
}

test "with the most guests and clubs, everyone is drawn once and nobody overlaps" {
  set_time_limit(120s)
  tab = open_largest()
  for (club, from, to) in [
    ("1", (160.0, 190.0), (330.0, 250.0)), ("2", (450.0, 190.0), (470.0, 200.0)),
    ("3", (740.0, 190.0), (600.0, 270.0)), ("4", (290.0, 450.0), (370.0, 400.0)),
    ("5", (610.0, 450.0), (540.0, 410.0)),
  ] {
    tab.press(club)
    drag(tab, from, to)
    drag(tab, (to.0 + 120.0, to.1 + 90.0), (to.0 + 260.0, to.1 + 200.0))

    spots = List.filled_by(40, guest => spot_of(tab, "Guest {guest}"))
    for i, a in spots {
      for b in spots[..i] { expect (a.0 - b.0).hypot(a.1 - b.1) >= 40.0 }
      expect 20.0 <= a.0 <= 880.0 and 20.0 <= a.1 <= 732.0
    }

    on_lawn = spots.count(((_, y)) => y < 640.0)
    expect seated(tab) == on_lawn and waiting(tab) == 40 - on_lawn
    expect tab.texts(css(".count")) == ["{on_lawn} of 40 seated"]
  }
}

// This reads the picture alone, as a person would, and takes nothing from the rules' code.
test "each guest is drawn on just the blankets whose colors they wear" {
  set_time_limit(120s)
  tab = open_tab("/#level-2")
  for (club, from, to) in [
    ("1", (260.0, 190.0), (360.0, 210.0)), ("2", (640.0, 190.0), (500.0, 210.0)),
    ("3", (450.0, 450.0), (420.0, 310.0)),
  ] {
    tab.press(club)
    drag(tab, from, to)
    drag(tab, (to.0 + 120.0, to.1 + 90.0), (to.0 + 230.0, to.1 + 190.0))
  }

  hems = [0, 1, 2].map(club => corners(tab, ".club-{club} > .hem"))
  for (name, clubs) in [
    ("Ada", [true, false, false]),
    ("Hugo", [true, true, false]),
    ("Lena", [false, true, true]),
    ("Pia", [true, true, true]),
  ] {
    for club, is_member in clubs {
      expect (tab.count(css("[data-name={name}] .club-{club}")) == 1) == is_member
      expect depth(spot_of(tab, name), hems[club]) * (if is_member { 1.0 } else { -1.0 }) > 19.9
    }
  }
}

test "the page fits a phone" {
  tab = open_largest()
  tab.resize(340, 700)
  expect not tab.overflows_horizontally(css("html"))
  tab.visit("/#level-7")
  expect not tab.overflows_horizontally(css("html"))
}

test "clicking and typing at random breaks nothing" {
  set_time_limit(120s)
  tab = open_tab("/")
  tab.run_random_steps(150)
}
