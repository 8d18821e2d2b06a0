// Measures the names that the picture shows.
import test_tabs { BoundingBox, BrowserTab, css, open_tab }
import ./helpers { link_to }

with test_tabs

fn is_inside(inner: BoundingBox, outer: BoundingBox) -> Bool {
  outer.x <= inner.x
    and inner.x + inner.width <= outer.x + outer.width
    and outer.y <= inner.y
    and inner.y + inner.height <= outer.y + outer.height
}

// Returns where the letters are, once it has seen that their backing fits them, and is all in view.
fn fitted_letters(tab: BrowserTab, label: Str) -> BoundingBox {
  (letters, backing) =
    (tab.bounding_box(css("{label} text")), tab.bounding_box(css("{label} rect")))
  expect is_inside(letters, backing) and backing.width - letters.width < backing.height
  expect is_inside(backing, tab.bounding_box(css("#lawn")))
  letters
}

test "a tag fits a name of thin, wide or Chinese letters" {
  tab = open_tab(link_to("Ada: lilli\nBo: WWW MMM\nCy: 国际象棋俱乐部"))
  expect tab.texts(css(".tag")) == ["lilli", "WWW MMM", "国际象棋俱乐部"]
  shapes = [0, 1, 2].map(club => {
    letters = fitted_letters(tab, ".tag.club-{club}")
    letters.width / letters.height
  })

  // These are so many times as wide as they're tall in any common font.
  expect shapes[0] < 1.7 and shapes[1] > 3.9
}
