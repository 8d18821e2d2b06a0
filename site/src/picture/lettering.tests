// Measures the names that the picture shows.
import random { Rng }
import test_tabs { BoundingBox, BrowserTab, css, open_tab }
import ../helpers { link_to }

with test_tabs

fn is_inside(inner: BoundingBox, outer: BoundingBox) -> Bool {
  outer.x <= inner.x
    and inner.x + inner.width <= outer.x + outer.width
    and outer.y <= inner.y
    and inner.y + inner.height <= outer.y + outer.height
}

// Returns where the letters are, once it has seen that their backing fits them, and is all in view.
fn fitted_letters(tab: BrowserTab, label: Str) -> BoundingBox {
  (letters, backing) =
    (tab.bounding_box(css("{label} text")), tab.bounding_box(css("{label} rect")))
  expect is_inside(letters, backing) and backing.width - letters.width < backing.height
  expect is_inside(backing, tab.bounding_box(css("#lawn")))
  letters
}

test "a tag fits a name of thin, wide or Chinese letters" {
  tab = open_tab(link_to("Ada: lilli\nBo: WWW MMM\nCy: 国际象棋俱乐部"))
  expect tab.texts(css(".tag")) == ["lilli", "WWW MMM", "国际象棋俱乐部"]
  shapes = [0, 1, 2].map(club => {
    letters = fitted_letters(tab, ".tag.club-{club}")
    letters.width / letters.height
  })

  // These are so many times as wide as they're tall in any common font.
  expect shapes[0] < 1.7 and shapes[1] > 3.9
}

// A long name in the last of these is wider than the lawn on a phone.
const alphabets: List<Text> = [
  "iljI", "WMm@", "abcdeRST", "国际象棋", "ЩЖшюг", "شطرنج", "🎲🎻🏊", "‱Ⅷ﷽",
]

fn name_from(alphabet: Str, length: Int, edit rng: Rng) -> Text {
  letters = alphabet.chars.list()
  List.filled_by(length, _ => "{letters[rng.below(letters.size)]}").join("")
}

// The first two clubs are one "o" and eleven. This is how many o's wide the rest are, whatever the
// size of the type, and whatever is written beside them.
fn in_os(widths: [F64]) -> List<F64> {
  widths[2..].map(width => 1.0 + 10.0 * (width - widths[0]) / (widths[1] - widths[0]))
}

fn expect_natural(tab: BrowserTab, labels: [Text], natural: [F64], show: fn(Int)) {
  widths = List.filled_by(labels.size, club => {
    show(club)
    fitted_letters(tab, labels[club]).width / tab.bounding_box(css("{labels[club]} rect")).height
  })

  for i, width in in_os(widths) { expect (width / natural[i]).is_near(1.0, 0.15) }
}

test "any name in the picture is as wide as in plain text, and is wholly in view" {
  set_time_limit(120s)
  alphabet = each(0..alphabets.size)
  var rng = random.new(alphabet)
  names = [Text("o"), "o".repeat(11)] + [3 + rng.below(6), 9 + rng.below(15), 24].map(
    n => name_from(alphabets[alphabet], n, edit rng)
  )
  list = List.filled_by(names.size, club => "G{club}: {names[club]}").join("\n")

  // The editor's summary is plain text, which the browser lays out by itself.
  tab = open_tab("/")
  tab.resize(1280, 800, pixel_ratio: 3.0)
  tab.click("Your own clubs")
  tab.type("Guest list", list)
  natural = in_os(tab.bounding_boxes(css(".reading .club")).map(box => box.width))
  tab.click("Lay out the blankets")

  for width in [1280, 390] {
    tab.resize(width, 800)
    expect_natural(tab, List.filled_by(names.size, club => ".tag.club-{club}"), natural, _ => {})
    expect_natural(tab, List.filled(names.size, Text(".bubble")), natural, club => {
      tab.fire_event(css("[data-name=G{club}]"), "pointerenter")
    })
  }
}
