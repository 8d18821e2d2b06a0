// What the page's tests share: picnics to open, then steps, and then questions.
import test_tabs { BrowserTab, becomes_true, css }
import ./rounds
import ./rules/blanket { Blanket, Shape }

// ---- Picnics to open, and words that the page uses ----

pub const short_list = "Ada: Chess\nBo: Choir\nCy: Chess, Choir"
pub const pair_list = "Ada: Chess\nCy: Chess, Choir"

// The middles of blankets in either of those lists, or in any other that has two clubs.
pub const chess_start = (260.0, 320.0)
pub const chess_raised = (260.0, 280.0)
pub const chess_after_small_move = (260.0, 328.0)
pub const choir_start = (640.0, 320.0)

// The middles of blankets as the first picnic begins.
pub const chess_at_first = (260.0, 190.0)
pub const choir_at_first = (640.0, 190.0)

pub const lay_one = "Lay one for me"
pub const looking = "Looking for a layout…"
pub const perfect = "This picnic has a perfect layout."

pub fn link_to(list: Str) -> Text { "/#guests-{list.percent_encode()}" }

// A blanket of the size that they all start with.
pub fn usual_blanket(shape: Shape, at: (F64, F64), degrees: F64 = 0.0) -> Blanket {
  Blanket(shape, at, (240.0, 180.0), degrees: degrees)
}

// This takes nothing from link.stet, so it goes on writing links like those that have been sent.
pub fn with_blankets(link: Str, blankets: [Blanket], is_helped: Bool = false) -> Text {
  written = blankets.map(it => {
    "{it.center.x},{it.center.y},{it.width},{it.height},{it.degrees},{it.shape.name}"
  })

  "{link}::blankets={if is_helped { "helped;" } else { "" }}{written.join(";")}"
}

// A link to the short list, with Chess straight above or below its start, and Choir at its own.
pub fn link_with_chess_at(y: Int, is_helped: Bool = false) -> Text {
  chess = usual_blanket(:rectangle, (chess_start.0, F64(y)))
  with_blankets(
    link_to(short_list),
    [chess, usual_blanket(:oval, choir_start)],
    is_helped: is_helped,
  )
}

// ---- Steps that a player takes ----

pub fn point(tab: BrowserTab, at: (F64, F64)) { tab.point_at(css("#lawn"), at.0, at.1) }

// Drags from one position on the lawn to another, and doesn't let go.
pub fn hold(tab: BrowserTab, from: (F64, F64), to: (F64, F64)) {
  point(tab, from)
  tab.pointer_down()
  point(tab, to)
}

pub fn drag(tab: BrowserTab, from: (F64, F64), to: (F64, F64)) {
  hold(tab, from, to)
  tab.pointer_up()
}

pub fn press(tab: BrowserTab, key: Str, times: Int = 1) {
  for _ in 0..times { tab.press(key) }
}

// Moves the first blanket 8 units down.
pub fn make_small_move(tab: BrowserTab) {
  for key in ["1", "down"] { tab.press(key) }
}

pub fn pick_level(tab: BrowserTab, level: Int) {
  tab.click("Picnics")
  tab.click(css(".level:nth-child({level})"))
}

pub fn type_in(tab: BrowserTab, list: Str) {
  tab.click("Your own clubs")
  tab.type("Guest list", list)
  tab.click("Lay out the blankets")
}

// Takes the first help of a round, which has to be agreed to.
pub fn agree_to_help(tab: BrowserTab) {
  for button in [lay_one, "Yes, lay one"] { tab.click(button) }
}

// Wins a round that has had no help yet, and whose answer is perfect.
pub fn win_by_help_alone(tab: BrowserTab) {
  agree_to_help(tab)
  for _ in 1..hems(tab).size { tab.press("l") }
  expect stars(tab) == "1 of 3 stars"
}

// The first picnic takes two moves. This one brings the chess blanket over the choir's.
pub fn seat_chess_singers(tab: BrowserTab) {
  tab.press("1")
  press(tab, "right", times: 27)
}

// This one brings the swimmers' blanket up from below the choir's, until the round is won.
pub fn seat_swimming_singers(tab: BrowserTab) {
  tab.press("3")
  press(tab, "right", times: 34)
  press(tab, "up", times: 25)
}

pub fn win_first_level(tab: BrowserTab) {
  seat_chess_singers(tab)
  seat_swimming_singers(tab)
}

// Leaves the swimmers' blanket in hand, so many presses of the up arrow short of a win.
pub fn nearly_win_first_level(tab: BrowserTab, presses_short: Int) {
  seat_chess_singers(tab)
  tab.press("3")
  press(tab, "right", times: 34)
  press(tab, "up", times: 20 - presses_short)
}

// ---- Questions about the picture ----

pub fn number(text: Str) -> F64 { text.to_float() else panic("{text} isn't a number") }

// The corners of each piece of a path that's made of straight lines.
pub fn pieces(tab: BrowserTab, selector: Str) -> List<List<(F64, F64)>> {
  path = tab.attribute(css(selector), "d") else panic("{selector} has no path")
  path.split('Z').list().filter(piece => piece != "").map(piece => {
    numbers = piece.replace("M", " ").replace("L", " ").words().list()
    numbers.chunks(2).map(pair => (number(pair[0]), number(pair[1])))
  })
}

pub fn corners(tab: BrowserTab, selector: Str) -> List<(F64, F64)> {
  pieces(tab, selector).flat_map(piece => piece)
}

// Where an element's transform moves it to.
pub fn place_of(tab: BrowserTab, selector: Str) -> (F64, F64) {
  transform = tab.attribute(css(selector), "transform") else panic("{selector} has no place")
  words = transform.replace("translate(", "").replace(")", "").words().list()
  (number(words[0]), number(words[1]))
}

// Whether a club's blanket is drawn with about this left, top, right and bottom.
pub fn spans(tab: BrowserTab, club: Int, box: (Int, Int, Int, Int)) -> Bool {
  drawn = corners(tab, ".club-{club} > .hem")
  (xs, ys) = (drawn.map(it => it.0), drawn.map(it => it.1))
  [(xs.min(), box.0), (ys.min(), box.1), (xs.max(), box.2), (ys.max(), box.3)].all(
    ((found, wanted)) => { found is some(edge) and edge.is_near(F64(wanted), 2.5) }
  )
}

// The edge of each club's blanket.
pub fn hems(tab: BrowserTab) -> List<Text?> {
  List.filled_by(tab.count(css(".hem")), club => tab.attribute(css(".club-{club} > .hem"), "d"))
}

// Whether a club's blanket has its starting size and angle, and its middle at about this position.
pub fn lies_at(tab: BrowserTab, club: Int, at: (F64, F64)) -> Bool {
  (x, y) = (at.0.to_int_clamped(), at.1.to_int_clamped())
  spans(tab, club, (x - 120, y - 90, x + 120, y + 90))
}

// Chess is the first club, and Choir the second, in the first picnic and in both lists above.
pub fn is_chess_at(tab: BrowserTab, at: (F64, F64)) -> Bool { lies_at(tab, 0, at) }
pub fn is_choir_at(tab: BrowserTab, at: (F64, F64)) -> Bool { lies_at(tab, 1, at) }

// Whether the middle of the blanket that's in hand is within a unit of this position.
pub fn is_in_hand_at(tab: BrowserTab, at: (F64, F64)) -> Bool {
  middle = place_of(tab, ".bounds")
  middle.0.is_near(at.0, 1.0) and middle.1.is_near(at.1, 1.0)
}

// The width and height of the frame round the blanket that's in hand.
pub fn size_in_hand(tab: BrowserTab) -> (F64, F64) {
  sides = ["width", "height"].map(side => {
    number(tab.attribute(css(".bounds"), side) else panic("the frame has no {side}"))
  })

  (sides[0], sides[1])
}

// Where a guest is drawn.
pub fn spot_of(tab: BrowserTab, name: Str) -> (F64, F64) {
  style = tab.attribute(css("[data-name='{name}']"), "style") else panic("{name} has no style")
  words = style.replace("px", " ").replace(":", " ").words().list()
  (number(words[1]), number(words[2]))
}

pub fn seated(tab: BrowserTab) -> Int { tab.count(css(".guest.seated")) }
pub fn waiting(tab: BrowserTab) -> Int { tab.count(css(".guest:not(.seated)")) }

// ---- Questions about the rest of the page ----

pub fn title(tab: BrowserTab) -> List<Text> { tab.texts(css("header > h2")) }
pub fn forecast(tab: BrowserTab) -> List<Text> { tab.texts(css("[role=timer]")) }
pub fn outcome(tab: BrowserTab) -> List<Text> { tab.texts(css(".outcome b")) }
pub fn stars(tab: BrowserTab) -> Text? { tab.attribute(css(".award .stars"), "aria-label") }
pub fn is_helped(tab: BrowserTab) -> Bool { tab.count(css(".helped")) == 1 }

pub fn goals_met(tab: BrowserTab) -> List<Text> {
  tab.texts(css(".goals .met")).map(goal => goal.replace(" (met)", ""))
}

// Each line of the list beside the lawn, as in "Chess + Choir: Crowded".
pub fn verdicts(tab: BrowserTab) -> List<Text> {
  (clubs, said) = (tab.texts(css(".ledger b")), tab.texts(css(".ledger .verdict")))
  List.filled_by(clubs.size, i => "{clubs[i]}: {said[i]}")
}

pub fn finding(tab: BrowserTab) -> Text { tab.texts(css(".finding")).join("") }

// Waits for the search to end, and returns what the page then says.
pub fn found(tab: BrowserTab) -> Text {
  expect becomes_true(10s, () => finding(tab) != looking)
  finding(tab)
}

// All that a player would miss: the hems, the clock and the card.
pub type Snapshot = (List<Text?>, List<Text>, List<Text>)

pub fn snapshot(tab: BrowserTab) -> Snapshot { (hems(tab), forecast(tab), outcome(tab)) }

// ---- Questions about what the browser has saved ----

pub fn saved_stars(tab: BrowserTab, level: Int) -> Int {
  tab.click("Picnics")
  count = tab.count(css(".level:nth-child({level}) .lit"))
  tab.click("Close")
  count
}

pub fn kept_keys(tab: BrowserTab) -> List<Text> {
  tab.stored_keys(:local).filter(key => key.starts_with(rounds.prefix))
}
