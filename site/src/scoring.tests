// Plays the first picnic, and keeps the clock and the score by hand beside it.
import random
import test_tabs { BrowserTab, open_tab, wait }
import ./helpers { forecast, nearly_win_first_level, outcome, saved_stars, stars }

with test_tabs

type Step = closer | further | undo | pause | dawdle | read_instructions | peek | carry_on

data Tally {
  seconds_left: Int = 120,
  moves_to_win: Int = 2,
  earlier: List<Int> = [],
  is_peeking: Bool = false,
  has_carried_on: Bool = false,
}

fn Tally.is_won(self) -> Bool { @moves_to_win == 0 }
fn Tally.is_rained_off(self) -> Bool { @seconds_left == 0 and not @has_carried_on }
fn Tally.is_open(self) -> Bool { not @is_won() and not @is_rained_off() }

fn Tally.can_peek(self) -> Bool {
  @is_open() and not @is_peeking and (@seconds_left > 15 or @has_carried_on)
}

fn Tally.spend(edit self, seconds: Int) {
  if not @is_won() { @seconds_left = max(@seconds_left - seconds, 0) }
}

// The keys are pressed even when they should do nothing.
fn Tally.follow(edit self, tab: BrowserTab, step: Step) {
  match step {
    :closer | :further => {
      for key in ["3", if step == :closer { "up" } else { "down" }] { tab.press(key) }
      if not @is_open() { return }
      @earlier.push(@moves_to_win)
      @moves_to_win += if step == :closer { -1 } else { 1 }
    }
    :undo => if not @earlier.is_empty() {
      tab.press("ctrl+z")
      if @is_open() and @earlier.pop() is some(moves) { @moves_to_win = moves }
    }
    :pause | :dawdle => {
      seconds = if step == :pause { 15 } else { 45 }
      wait(1s * seconds)
      @spend(seconds)
      @is_peeking = false
    }
    :read_instructions => {
      tab.click("Help")
      wait(3m)
      tab.click("Back to the lawn")
      @is_peeking = false
    }
    :peek => if @can_peek() {
      tab.click("Peek")
      @spend(15)
      @is_peeking = true
    }
    :carry_on => if @is_rained_off() {
      tab.click("Carry on in the rain")
      @has_carried_on = true
    }
  }
}

fn Tally.expect_shown(self, tab: BrowserTab) {
  time = "Rain in {@seconds_left / 60}:{(@seconds_left % 60).zero_pad(2)}"
  expect forecast(tab) == [if @seconds_left == 0 { "Raining" } else { time }]
  expect tab.is_enabled("Peek") == @can_peek()
  expect outcome(tab).join("")
    == if @is_won() {
      if @has_carried_on { "Damp, but beautifully laid out" } else { "A perfect picnic!" }
    } else {
      if @is_rained_off() { "Here comes the rain!" } else { "" }
    }
}

// Takes the steps from two moves short of a win, then wins, and returns the stars that it earned.
fn play(steps: [Step]) -> Int {
  tab = open_tab("/#level-1")
  nearly_win_first_level(tab, 2)

  var tally = Tally {}
  for step in steps + [Step.carry_on] {
    tally.follow(tab, step)
    tally.expect_shown(tab)
  }

  while not tally.is_won() { tally.follow(tab, :closer) }
  tally.expect_shown(tab)
  earned = if tally.has_carried_on { 2 } else { 3 }
  expect stars(tab) == "{earned} of 3 stars" and saved_stars(tab, 1) == earned
  earned
}

test "no move, undo or peek wins back the star for the rain" {
  set_time_limit(120s)
  soaked: List<Step> = [:further, :peek, :dawdle, :dawdle, :pause, :closer, :undo]
  expect play(soaked + [:carry_on, :undo, :peek, :further, :pause]) == 2
}

test "a win with fifteen seconds left keeps its stars, however long the page stays open" {
  set_time_limit(120s)
  expect play([
    :dawdle, :read_instructions, :dawdle, :pause, :closer, :closer, :dawdle, :undo, :further,
  ]) == 3
}

// A round takes seconds to play, so these are a few long ones, and not hundreds of short ones.
test "the clock and the stars agree with a tally, whatever the player does" {
  set_time_limit(240s)
  var rng = random.new(each(0..10))
  _ = play(List.filled_by(20, _ => Step.all[rng.below(Step.all.size)]))
}
