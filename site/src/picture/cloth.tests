import test_tabs { css, open_tab }
import ../helpers { drag, link_to, pieces }
import ../rules/ruler { depth }

with test_tabs

test "just the ground that's under four or five blankets is bleached" {
  set_time_limit(120s)
  tab = open_tab(link_to("Ada: a, b, c, d, e\nBo: a"))

  // Each blanket in turn is piled on the second, which stays where it is.
  for (key, from, bleached) in [
    ("1", (160.0, 190.0), 0),
    ("3", (740.0, 190.0), 0),
    ("4", (290.0, 450.0), 1),
    ("5", (610.0, 450.0), 2),
  ] {
    tab.press(key)
    drag(tab, from, (450.0, 190.0))
    expect min(tab.count(css(".bleach")), 2) == bleached
    expect (tab.count(css(".nobodys.faint")) > 0) == (bleached > 0)
  }

  expect pieces(tab, ".bleach.deepest").any(piece => depth((450.0, 190.0), piece) > 0.0)
}
