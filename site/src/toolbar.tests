import test_tabs { BrowserTab, css, open_tab, wait }
import ./helpers { chess_at_first, corners, forecast, is_chess_at, link_to }

with test_tabs

test "a peek shows an answer for six seconds, and costs fifteen" {
  tab = open_tab("/#level-2")
  tab.click("Peek")
  expect forecast(tab) == ["Rain in 2:15"] and tab.is_disabled("Peek")
  expect corners(tab, ".ghost-hem.club-0").all(((x, y)) => 139.0 < x < 541.0 and 89.0 < y < 411.0)
  wait(5900ms)
  expect tab.count(css(".ghost-hem")) == 3
  wait(200ms)
  expect tab.count(css(".ghost-hem")) == 0 and tab.is_enabled("Peek")
}

test "there's no peeking in the last fifteen seconds, but it's free in the rain" {
  tab = open_tab("/")
  for key in ["1", "up"] { tab.press(key) }
  wait(104s)
  expect tab.is_enabled("Peek")
  wait(2s)
  expect tab.is_disabled("Peek")
  wait(15s)
  tab.click("Carry on in the rain")
  tab.click("Peek")
  expect tab.count(css(".ghost-hem")) == 3 and forecast(tab) == ["Raining"]
}

test "starting over puts back the blankets and the clock, and ends a peek" {
  tab = open_tab("/")
  expect tab.is_disabled("Start over")
  for key in ["1", "up"] { tab.press(key) }
  tab.click("Peek")
  tab.click("Start over")
  wait(2s)
  expect is_chess_at(tab, chess_at_first) and forecast(tab) == ["Rain in 2:00"]
  expect tab.count(css(".ghost-hem")) == 0
}

test "the cloud is a tenth of the way to the sun once a tenth of the time has gone" {
  tab = open_tab("/#level-2")
  tab.click("Peek")
  expect tab.attribute(css(".cloud"), "style") == "left: 90%;"
}

// The two read as one phrase, unless the cloud's track comes between them.
fn is_clock_apart(tab: BrowserTab) -> Bool {
  (count, timer) = (tab.bounding_box(css(".count")), tab.bounding_box(css("[role=timer]")))
  is_below = timer.y >= count.y + count.height
  tab.is_visible(css(".track")) and (is_below or timer.x - (count.x + count.width) > 80.0)
}

test "on a phone, the count and the clock read as two things" {
  tab = open_tab("/#level-8")
  tab.resize(390, 800)
  expect tab.texts(css(".count, [role=timer]")) == ["5 of 15 seated", "Rain in 7:00"]
  expect is_clock_apart(tab)
}

test "on a phone, each tool is in view, clear of the count and the clock" {
  tab = open_tab("/#level-8")
  tab.resize(390, 800)
  for tool in ["Peek", "Lay one for me", "Undo", "Redo", "Start over"] {
    box = tab.bounding_box(tool)
    expect box.x + box.width <= 390.0 and box.width >= 32.0
    for text in [".count b", "[role=timer]"] {
      expect not box.overlaps(tab.bounding_box(css(text)))
    }
  }
}

test "at any width, the count, the clock and the tools are apart and on the screen" {
  set_time_limit(120s)
  crowd = List.filled_by(40, guest => "Guest {guest}: a{if guest > 0 { "" } else { ",b" }}")
  tab = open_tab(each(Text("/#level-8"), link_to(crowd.join("\n"))))
  for width in 320..1400 by 35 {
    tab.resize(width, 800)
    expect is_clock_apart(tab) and not tab.overflows_horizontally(css("html"))
    parts = tab.bounding_boxes(css(".count, .cloud, [role=timer], .tools"))
    for i, part in parts { expect not parts[..i].any(other => other.overlaps(part)) }
  }
}
