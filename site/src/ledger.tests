import test_tabs { css, open_tab }
import ./helpers { corners, drag, place_of, point, verdicts }

with test_tabs

test "each set of clubs is listed with its members, and those who wait come first" {
  tab = open_tab("/")
  expect verdicts(tab) == [
    "Chess + Choir: No patch",
    "Choir + Swimmers: No patch",
    "Chess only: Roomy",
    "Choir only: Roomy",
    "Swimmers only: Roomy",
  ]
  expect tab.texts(css(".ledger small")) == [
    "Waiting: Ines, Jun",
    "Waiting: Kofi, Lena, Mateo",
    "Ada, Bashir, Cleo",
    "Dev, Elif, Femi",
    "Greta, Hugo",
  ]
  expect tab.count(css(".pin")) == 0
  dots = [0, 1, 2].map(club => tab.count(css(".ledger li:first-child .member.club-{club}")))
  expect dots == [1, 1, 0]
}

test "an overlap that's too small is marked, with how many are left out" {
  tab = open_tab("/")
  drag(tab, (200.0, 130.0), (360.0, 130.0))
  expect verdicts(tab)[0] == "Chess + Choir: Crowded" and tab.texts(css(".pin")) == ["+2"]

  // The rectangle now ends at 540, and the oval begins at 520.
  expect corners(tab, "path.crowded").all(((x, _)) => 519.0 < x < 541.0)

  drag(tab, (360.0, 130.0), (382.0, 130.0))
  expect tab.texts(css(".pin")) == ["+1"]
  expect tab.texts(css(".is-crowded small")) == ["Ines. Waiting: Jun"]

  drag(tab, (382.0, 130.0), (450.0, 130.0))
  expect verdicts(tab)[4] == "Chess + Choir: Roomy" and tab.count(css(".pin, .crowded")) == 0
}

test "an overlap that belongs to nobody is marked" {
  tab = open_tab("/")
  drag(tab, (200.0, 130.0), (200.0, 390.0))
  expect verdicts(tab)[2] == "Chess + Swimmers: Nobody's" and tab.texts(css(".pin")) == ["?"]
  expect corners(tab, "path.nobodys").all(((x, y)) => 328.0 < x < 381.0 and 360.0 < y < 540.0)

  pin = place_of(tab, "g:has(> .pin)")
  expect 340.0 < pin.0 < 380.0 and 400.0 < pin.1 < 480.0
}

test "pointing at a line lights up its region and its guests" {
  tab = open_tab("/")
  tab.hover(css(".ledger b", text: "Swimmers only"))
  expect corners(tab, ".spotlight").all(((x, y)) => 328.0 < x < 572.0 and 359.0 < y < 541.0)
  expect tab.count(css(".guest:not(.dimmed)")) == 2
  expect tab.count(css("[data-name=Greta]:not(.dimmed)")) == 1

  tab.hover(css("h1"))
  expect tab.count(css(".spotlight, .dimmed")) == 0
}

test "pointing at a guest tells you their name and their clubs" {
  tab = open_tab("/")
  point(tab, (450.0, 708.0))
  expect tab.texts(css(".bubble")) == ["Kofi: Choir + Swimmers"]
  point(tab, (50.0, 500.0))
  expect tab.count(css(".bubble")) == 0
}
