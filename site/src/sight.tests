// Reads the picture and the list as a person would, and holds them against the drawn blankets. It
// takes nothing from the rules' code.
import test_tabs { BrowserTab, css }
import ./helpers { corners, pieces, place_of, spot_of }
import ./rules/ruler { Corners, Spot, depth, depth_in, distance, plain_gap, radius }

// Paths are written to a hundredth of a unit.
const blur = 0.02
const every_club = [0, 1, 2, 3, 4]

// Someone on the guest list. Their clubs are in order.
pub data Invitee { name: Text, clubs: List<Int> }

data Person { name: Text, clubs: List<Int>, at: Spot, is_seated: Bool }
data Mark { verdict: Text, pieces: List<Corners> }
data Pin { verdict: Text, says: Text, at: Spot }
data Line { clubs: List<Int>, title: Text, names: Text, verdict: Text }

pub type Sight {
  club_names: List<Text>,
  blankets: List<Corners>,
  people: List<Person>,
  marks: List<Mark>,
  pins: List<Pin>,
  lines: List<Line>,
  totals: List<Text>,
}

pub fn look(tab: BrowserTab, invited: [Invitee]) -> Sight {
  club_names = tab.texts(css(".tag"))
  Sight {
    blankets: List.filled_by(club_names.size, club => read_blanket(tab, club)),
    people: read_people(tab, invited),
    marks: read_marks(tab),
    pins: read_pins(tab),
    lines: read_lines(tab, club_names.size),
    totals: tab.texts(css(".count, .queue")),
    club_names,
  }
}

fn read_blanket(tab: BrowserTab, club: Int) -> Corners {
  edge = corners(tab, ".club-{club} > .hem")
  expect corners(tab, ".club-{club} > .dye") == edge

  (xs, ys) = (edge.map(it => it.0).sorted(), edge.map(it => it.1).sorted())
  middle = ((xs[0] + xs[xs.size - 1]) / 2.0, (ys[0] + ys[ys.size - 1]) / 2.0)
  expect distance(middle, on_screen(tab, ".club-{club} > .dye")[0]) < 0.5
  edge
}

// Where the middle of each match really shows on the lawn, after every style and transform.
fn on_screen(tab: BrowserTab, selector: Str) -> List<Spot> {
  lawn = tab.bounding_box(css(".grass"))
  tab.bounding_boxes(css(selector)).map(
    box => (
      (box.x + box.width / 2.0 - lawn.x) * 900.0 / lawn.width,
      (box.y + box.height / 2.0 - lawn.y) * 640.0 / lawn.height,
    )
  )
}

fn read_people(tab: BrowserTab, invited: [Invitee]) -> List<Person> {
  people = invited.map(guest => {
    at = spot_of(tab, guest.name)
    Person { name: guest.name, clubs: guest.clubs, at, is_seated: at.1 < 640.0 }
  })

  bodies = on_screen(tab, ".guest .body")
  expect bodies.size == people.size
  for person in people { expect bodies.any(body => distance(body, person.at) < 0.5) }
  expect tab.count(css(people.map(person => person.selector()).join(","))) == people.size
  people
}

// Matches this guest only if they wear just their own colors, and smile just when they're seated.
fn Person.selector(self) -> Text {
  colors = every_club.map(club => {
    if @clubs.has(club) { ":has(.scarf.club-{club})" } else { ":not(:has(.club-{club}))" }
  })

  "[data-name='{@name}']{colors.join("")}{if @is_seated { ".seated" } else { ":not(.seated)" }}"
}

fn read_marks(tab: BrowserTab) -> List<Mark> {
  var marks = List<Mark>()
  for (kind, verdict) in [("crowded", "Crowded"), ("nobodys", "Nobody's")] {
    for i in 1..=tab.count(css("path.{kind}")) {
      mark = "path:nth-child({i} of .{kind})"
      expect tab.attribute(css(mark), "fill") == "url(#{kind})"
      marks.push(Mark { verdict, pieces: pieces(tab, mark) })
    }
  }

  marks
}

fn read_pins(tab: BrowserTab) -> List<Pin> {
  says = tab.texts(css(".pin"))
  List.filled_by(says.size, i => {
    holder = "g:has(> .pin):nth-child({i + 1})"
    verdict = if tab.count(css("{holder} > .pin-crowded")) == 1 { "Crowded" } else { "Nobody's" }
    Pin { verdict, says: says[i], at: place_of(tab, holder) }
  })
}

fn read_lines(tab: BrowserTab, club_count: Int) -> List<Line> {
  (titles, names) = (tab.texts(css(".ledger b")), tab.texts(css(".ledger small")))
  verdicts = tab.texts(css(".ledger .verdict"))
  var lines = List.filled_by(titles.size, i => Line {
    clubs: [],
    title: titles[i],
    names: names[i],
    verdict: verdicts[i],
  })

  for club in 0..club_count {
    dotted = tab.texts(css(".ledger li:has(.member.club-{club}) b"))
    for edit line in lines {
      if dotted.has(line.title) { line.clubs.push(club) }
    }
  }

  lines
}

pub fn Sight.verdicts(self) -> List<Text> { @lines.map(line => line.verdict) }

pub fn Sight.expect_true(self) {
  @expect_everyone_in_place()
  @expect_true_list()
  @expect_true_pins()
  @expect_true_marks()
}

fn Sight.expect_everyone_in_place(self) {
  for i, person in @people {
    if person.is_seated {
      expect depth_in(person.clubs, person.at, @blankets) >= radius - blur
    } else {
      expect radius <= person.at.0 <= 900.0 - radius
        and 640.0 + radius <= person.at.1 <= 752.0 - radius
    }

    for other in @people[..i] { expect distance(person.at, other.at) >= 2.0 * radius }
    expect @lines.any(line => line.clubs == person.clubs)
  }

  waiting = @people.count(person => not person.is_seated)
  var totals: List<Text> = ["{@people.size - waiting} of {@people.size} seated"]
  if waiting > 0 { totals.push("{waiting} waiting for a seat") }
  expect @totals == totals
}

fn Sight.names_in(self, line: Line, is_seated: Bool) -> List<Text> {
  @people.filter(it => it.clubs == line.clubs and it.is_seated == is_seated).map(it => it.name)
}

// Whether there's ground for a line is left to the pins and the marks.
fn Sight.expect_true_list(self) {
  taken = @people.filter(person => person.is_seated).map(person => person.at)
  for line in @lines {
    expect @lines.count(other => other.clubs == line.clubs) == 1
    title = line.clubs.map(club => @club_names[club]).join(" + ")
    expect line.title == match line.clubs.size {
      0 => "No club"
      1 => "{title} only"
      else => title
    }

    (seated, waiting) = (@names_in(line, true).join(", "), @names_in(line, false).join(", "))
    if waiting != "" {
      expect line.verdict == "Crowded" or line.verdict == "No patch" and seated == ""
      expect line.names
        == if seated == "" { "Waiting: {waiting}" } else { "{seated}. Waiting: {waiting}" }
      expect plain_gap(line.clubs, @blankets, taken) is none
    } else if seated != "" {
      expect line.verdict == "Roomy" and line.names == seated
    } else {
      expect line.verdict == "Nobody's" and line.names == "No guest belongs here"
      expect not line.clubs.is_empty()
    }
  }
}

fn Line.is_marked(self) -> Bool { @verdict == "Crowded" or @verdict == "Nobody's" }

// Each region that's called crowded or nobody's has a pin in it, which shows that it's there.
fn Sight.expect_true_pins(self) {
  marked = @lines.filter(line => line.is_marked())
  expect @pins.size == marked.size and @marks.size == marked.size
  for line in marked {
    says = if line.verdict == "Crowded" { "+{@names_in(line, false).size}" } else { "?" }
    inside = @pins.filter(pin => depth_in(line.clubs, pin.at, @blankets) > -blur)
    expect inside.any(pin => pin.verdict == line.verdict and pin.says == says)
  }
}

// All over the lawn, the ground is listed, and is marked just as its line says.
fn Sight.expect_true_marks(self) {
  for y in 3..640 by 11 {
    for x in 3..900 by 11 {
      spot = (F64(x) + 0.37, F64(y) + 0.61)
      depths = @blankets.map(blanket => depth(spot, blanket))
      if depths.any(it => it.abs() < 0.5) { continue }

      clubs = every_club.filter(club => depths.get(club) is some(it) and it > 0.0)
      var wanted = List<Text>()
      match @lines.first_where(line => line.clubs == clubs) {
        some(line) => {
          expect line.verdict != "No patch"
          if line.is_marked() { wanted.push(line.verdict) }
        }
        none => expect clubs == []
      }

      over = @marks.filter(mark => mark.pieces.any(piece => depth(spot, piece) > -blur))
      expect over.map(mark => mark.verdict) == wanted
    }
  }
}
