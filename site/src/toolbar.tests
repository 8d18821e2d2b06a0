import test_tabs { css, open_tab, wait }
import ./helpers { chess_at_first, corners, forecast, spans }

with test_tabs

test "a peek shows an answer for six seconds, and costs fifteen" {
  tab = open_tab("/#level-2")
  tab.click("Peek")
  expect forecast(tab) == ["Rain in 2:15"] and tab.is_disabled("Peek")
  expect corners(tab, ".ghost-hem.club-0").all(((x, y)) => 139.0 < x < 541.0 and 89.0 < y < 411.0)
  wait(5900ms)
  expect tab.count(css(".ghost-hem")) == 3
  wait(200ms)
  expect tab.count(css(".ghost-hem")) == 0 and tab.is_enabled("Peek")
}

test "there's no peeking in the last fifteen seconds, but it's free in the rain" {
  tab = open_tab("/")
  for key in ["1", "up"] { tab.press(key) }
  wait(104s)
  expect tab.is_enabled("Peek")
  wait(2s)
  expect tab.is_disabled("Peek")
  wait(15s)
  tab.click("Carry on in the rain")
  tab.click("Peek")
  expect tab.count(css(".ghost-hem")) == 3 and forecast(tab) == ["Raining"]
}

test "starting over puts back the blankets and the clock, and ends a peek" {
  tab = open_tab("/")
  expect tab.is_disabled("Start over")
  for key in ["1", "up"] { tab.press(key) }
  tab.click("Peek")
  tab.click("Start over")
  wait(2s)
  expect spans(tab, 0, chess_at_first) and forecast(tab) == ["Rain in 2:00"]
  expect tab.count(css(".ghost-hem")) == 0
}

test "the cloud is a tenth of the way to the sun once a tenth of the time has gone" {
  tab = open_tab("/#level-2")
  tab.click("Peek")
  expect tab.attribute(css(".cloud"), "style") == "left: 90%;"
}
