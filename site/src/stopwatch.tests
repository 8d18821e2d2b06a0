import random
import test_tabs { BrowserTab, open_tab, wait }
import ./helpers { forecast }

shared type HandWound { passed_ms: Int = 0 }

HandWound is Stopwatch {
  fn ms(self) -> Int { @passed_ms }
}

with test_tabs, Stopwatch = HandWound {}

fn start_race() -> BrowserTab {
  tab = open_tab("/#level-1")
  for key in ["1", "up"] { tab.press(key) }
  tab
}

// Lets the page's quarter-second timer fire once, after this long.
fn tick_after(ms: Int) {
  Stopwatch.passed_ms += ms
  wait(250ms)
}

test "the clock keeps time on a device whose timers come late" {
  tab = start_race()
  for _ in 0..50 { tick_after(400) }

  expect forecast(tab) == ["Rain in 1:40"]
}

type Spell = busy | reading_instructions | hidden | asleep

test "the clock loses just the time that was played, however late each tick is" {
  var rng = random.new(each(0..6)), played_ms = 0
  tab = start_race()
  for _ in 0..12 {
    match Spell.all[rng.below(Spell.all.size)] {
      :busy => for _ in 0..8 {
        ms = 250 + rng.below(750)
        tick_after(ms)
        played_ms += ms
      }
      :reading_instructions => {
        tab.click("Help")
        tick_after(60_000)
        tab.click("Back to the lawn")
      }
      :hidden => {
        tab.hide()
        for _ in 0..4 { tick_after(1000) }
        tab.show()
      }
      // A laptop that's shut for an hour costs its owner one second.
      :asleep => {
        tick_after(3_600_000)
        played_ms += 1000
      }
    }

    seconds = 120 - played_ms / 1000
    expect forecast(tab) == ["Rain in {seconds / 60}:{(seconds % 60).zero_pad(2)}"]
  }
}
