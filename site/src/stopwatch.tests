import test_tabs { BrowserTab, open_tab, wait }
import ./helpers { forecast }

shared type HandWound { passed_ms: Int = 0 }

HandWound is Stopwatch {
  fn ms(self) -> Int { @passed_ms }
}

with test_tabs, Stopwatch = HandWound {}

fn start_race() -> BrowserTab {
  tab = open_tab("/#level-1")
  for key in ["1", "up"] { tab.press(key) }
  tab
}

// Lets the page's quarter-second timer fire once, after this long.
fn tick_after(ms: Int) {
  Stopwatch.passed_ms += ms
  wait(250ms)
}

test "the clock keeps time on a device whose timers come late" {
  tab = start_race()
  for _ in 0..50 { tick_after(400) }

  expect forecast(tab) == ["Rain in 1:40"]
}
