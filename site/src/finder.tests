import test_tabs { BoundingBox, BrowserTab, css, open_tab, wait }
import ./helpers {
  agree_to_help, chess_start, choir_start, drag, finding, forecast, found, is_chess_at, is_choir_at,
  lay_one, lies_at, link_to, looking, perfect, seated, short_list, stars, type_in, verdicts,
}
import ./rules/samples { list_of, mixes_of, one_of_each }

with test_tabs

fn hardest() -> Text { list_of(one_of_each("ABCDE") + [("ABCDE", 9)]) }

fn peek(tab: BrowserTab) -> List<Text?> {
  tab.click("Peek")
  List.filled_by(tab.count(css(".ghost-hem")), club => {
    tab.attribute(css(".ghost-hem.club-{club}"), "d")
  })
}

test "a typed list gets an answer, which Peek shows at the usual price" {
  tab = open_tab(link_to(short_list))
  expect found(tab) == perfect
  wait(5s)
  expect is_chess_at(tab, chess_start) and is_choir_at(tab, choir_start)
  expect forecast(tab) == ["Rain in 3:00"] and tab.is_disabled("Start over")
  expect peek(tab).size == 2 and forecast(tab) == ["Rain in 2:45"]
  wait(2100ms)
  expect forecast(tab) == ["Rain in 2:43"]

  // A shape that isn't the answer's is still the player's to choose, and to keep.
  tab.press("1")
  tab.click("Half moon")
  tab.reload()
  tab.press("1")
  expect tab.attribute("Half moon", "aria-pressed") == "true"
}

test "the box's example has a perfect layout, and so do two clubs with the same members" {
  tab = open_tab("/")
  expect tab.count(css(".finding")) == 0
  for button in ["Your own clubs", "Lay out the blankets"] { tab.click(button) }
  expect found(tab) == perfect
  type_in(tab, "Ada, Bo: Chess, Choir")
  expect found(tab) == perfect
}

test "play goes on during the search, and a reload finds the same answer" {
  set_time_limit(120s)
  tab = open_tab(link_to(hardest()))
  drag(tab, (160.0, 190.0), (160.0, 150.0))
  expect lies_at(tab, 0, (160.0, 150.0))
  expect finding(tab) == looking and tab.is_disabled("Peek") and tab.is_disabled(lay_one)

  first = (found(tab), peek(tab))
  expect lies_at(tab, 0, (160.0, 150.0)) and first.1.size == 5
  tab.reload()
  expect finding(tab) == looking
  expect (found(tab), peek(tab)) == first
}

test "a list that's opened in the middle of a search only ever gets its own answer" {
  set_time_limit(120s)
  alone = open_tab(link_to(short_list), browser: "other")
  expect found(alone) == perfect
  own = peek(alone)

  // This list can't be perfect, since two blankets with round corners can't make up a third.
  tab = open_tab(link_to(list_of([("AB", 2), ("AC", 2)])))
  expect finding(tab) == looking
  tab.visit(link_to(short_list))
  always(() => finding(tab) == looking or finding(tab) == perfect, () => wait(1s))
  expect peek(tab) == own

  tab.back()
  expect finding(tab) == looking and tab.is_disabled("Peek") and tab.count(css(".ghost-hem")) == 0
  expect found(tab) == "Everyone can be seated. The best layout found wastes 1 patch."
}

test "the lawn stays where it is on a phone when the search ends" {
  set_time_limit(120s)
  tab = open_tab(link_to(list_of([("AB", 2), ("AC", 2)])))
  tab.resize(each(320, 390), 800)
  before = tab.bounding_box(css("#lawn"))
  expect finding(tab) == looking and found(tab).starts_with("Everyone can be seated.")
  expect tab.bounding_box(css("#lawn")) == before
}

// What the page ought to have said, going by the count and the list beside the lawn.
fn as_laid(tab: BrowserTab) -> Text {
  count = tab.texts(css(".count b")).join("")
  wasted = verdicts(tab).count(line => line.ends_with("Nobody's"))
  if count != "40 of 40" { return "The best layout found seats {count}." }
  if wasted == 0 { return perfect }
  "Everyone can be seated. The best layout found wastes {wasted} patch{if wasted > 1 { "es" } else { "" }}."
}

// A pin is round, so only the square inside it counts.
fn are_tags_clear(tab: BrowserTab) -> Bool {
  if tab.count(css(".pin")) == 0 { return true }

  tags = tab.bounding_boxes(css(".tag rect"))
  tab.bounding_boxes(css(".pin circle")).all(pin => {
    (inset, side) = (0.15 * pin.width, 0.7 * pin.width)
    square = BoundingBox { x: pin.x + inset, y: pin.y + inset, width: side, height: side }
    not tags.any(tag => tag.overlaps(square))
  })
}

test "laying all of an answer gives just what the page said, with no pin on a tag" {
  set_time_limit(120s)
  busy = mixes_of("ABCDE").filter(mix => mix.size == 3).map(mix => (mix, 3))
    + mixes_of("ABCDE").filter(mix => mix.size == 4).map(mix => (mix, 2))
  (list, start) = each(
    (list_of(one_of_each("ABCD") + [("ABCD", 25)]), perfect),
    (list_of([("A", 10), ("BD", 10), ("ABCD", 10), ("", 10)]), "Everyone can be seated."),
    (hardest(), ""),
    (list_of(busy), "The best layout found seats"),
  )

  tab = open_tab(link_to(list))
  said = found(tab)
  agree_to_help(tab)
  for _ in 0..4 {
    if tab.is_enabled(lay_one) { tab.click(lay_one) }
  }

  expect tab.is_disabled(lay_one) and said.starts_with(start) and said == as_laid(tab)
  expect are_tags_clear(tab)
  expect list != hardest() or seated(tab) >= 34
  if start == "Everyone can be seated." {
    expect not tab.has_text(css(".outcome"), "another star")
    tab.click("Start the picnic")
    expect stars(tab) == "1 of 3 stars"
  }
}
