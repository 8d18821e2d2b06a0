// Throws the blankets about with the pointer, and reads the whole page back after each move.
import random { Rng }
import test_tabs { BrowserTab, css, open_tab }
import ./helpers { drag, hold, link_to, place_of }
import ./sight { Invitee, look }

with test_tabs

const club_names = ["Archers", "Birders", "Cooks", "Divers", "Editors"]
const shapes = ["Rectangle", "Oval", "Triangle", "Hexagon", "Half moon"]
const middle = (450.0, 320.0)
const moves = 12

// The first guest is in every club, which puts the clubs in order. The rest fall into a few
// parties, and nobody is only an archer, so that some regions are crowded and others are nobody's.
fn invite(club_count: Int, guest_count: Int, edit rng: Rng) -> List<Invitee> {
  all = List.filled_by(club_count, club => Int(club))
  parties = List
    .filled_by(2 * club_count, _ => all.filter(_ => rng.below(5) < 2))
    .filter(clubs => clubs != [0])
  List.filled_by(guest_count, i => Invitee {
    name: "Guest {i}",
    clubs: if i == 0 { all } else { parties[rng.below(parties.size)] },
  })
}

fn open_picnic(invited: [Invitee]) -> BrowserTab {
  lines =
    invited.map(guest => "{guest.name}: {guest.clubs.map(club => club_names[club]).join(",")}")
  open_tab(link_to(lines.join("\n")))
}

fn near(at: (F64, F64), reach: F64, edit rng: Rng) -> (F64, F64) {
  x = at.0 + reach * (2.0 * rng.float() - 1.0)
  y = at.1 + reach * (2.0 * rng.float() - 1.0)
  (x.clamp(5.0, 895.0), y.clamp(5.0, 635.0))
}

// Gives a blanket a new shape, size, angle and place, and doesn't let go of it.
fn throw_about(tab: BrowserTab, club: Int, edit rng: Rng) {
  tab.press("{club + 1}")
  tab.click(shapes[rng.below(shapes.size)])
  corner = place_of(tab, "g:has(> .stretcher):nth-child(2)")
  drag(tab, corner, near(corner, 250.0, edit rng))
  drag(tab, place_of(tab, "g:has(> .knob)"), near(middle, 300.0, edit rng))
  hold(tab, place_of(tab, ".bounds"), near(middle, 200.0, edit rng))
}

fn is_askew(tab: BrowserTab) -> Bool {
  transform = tab.attribute(css(".bounds"), "transform") else panic("the frame has no place")
  not [0, 90, 180, 270].any(square => transform.ends_with("rotate({square})"))
}

fn play(club_count: Int, guest_count: Int, seed: Int) {
  var rng = random.new(seed), verdicts = Set<Text>(), askew = 0
  invited = invite(club_count, guest_count, edit rng)
  tab = open_picnic(invited)
  for move in 0..moves {
    throw_about(tab, move % club_count, edit rng)
    if is_askew(tab) { askew += 1 }

    // The page has to be right during a drag, after one, and after one is undone.
    if move % 3 > 0 { tab.pointer_up() }
    if move % 3 > 1 { tab.press("ctrl+z") }
    sight = look(tab, invited)
    sight.expect_true()
    for verdict in sight.verdicts() { verdicts.add(verdict) }
    if move % 3 == 0 { tab.pointer_up() }
  }

  // These only show that the layouts were worth reading.
  expect verdicts.size == 4 and askew > moves / 2
}

test "with two clubs, the guests, marks, pins and list all agree with the drawn blankets" {
  set_time_limit(240s)
  play(2, 40, 2)
}

test "with three clubs, the guests, marks, pins and list all agree with the drawn blankets" {
  set_time_limit(240s)
  play(3, 24, 3)
}

test "with four clubs, the guests, marks, pins and list all agree with the drawn blankets" {
  set_time_limit(240s)
  play(4, 30, 4)
}

test "with five clubs, the guests, marks, pins and list all agree with the drawn blankets" {
  set_time_limit(240s)
  play(5, 40, 5)
}
