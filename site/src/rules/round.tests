import ./clubs { Clubs }
import ./samples { rectangle }

// One guest in each of two clubs. The first club's blanket ends at 300.
fn survey(second_left: F64) -> Survey {
  blankets = [rectangle(100.0, 100.0, 300.0, 300.0), rectangle(second_left, 100.0, 600.0, 300.0)]
  Survey(blankets, [Clubs.of([0]), Clubs.of([1])])
}

fn perfect() -> Survey { survey(400.0) }
fn untidy() -> Survey { survey(250.0) }
fn unseated() -> Survey { survey(110.0) }

fn stars(round: Round) -> Int {
  if round.phase is :done(score) { score.stars() } else { 0 }
}

test "the clock waits for the first move" {
  var round = Round(10)
  round.pass(60_000, unseated())
  round.note_move(unseated())
  round.pass(2500, unseated())
  expect round.left_ms == 7500 and round.gloom() == 0.25
  round.note_move(perfect())
  expect stars(round) == 3
}

test "an untidy picnic waits for the player to start it, or for the rain" (is_started: Bool) {
  var round = Round(10)
  round.note_move(untidy())
  expect round.phase == :racing
  if is_started { round.finish(untidy()) } else { round.pass(10_000, untidy()) }
  expect round.phase == :done(Score { is_tidy: false, is_dry: true })
}

test "after the rain, nothing counts until the player carries on, and then a star is lost" {
  var round = Round(10)
  round.begin()
  round.pass(99_000, unseated())
  round.note_move(perfect())
  expect round.phase == :rained_off and round.is_raining()

  round.carry_on()
  round.finish(unseated())
  expect round.phase == :wet
  round.finish(untidy())
  expect stars(round) == 1
}

test "the rain comes on the last millisecond, and not before" {
  var round = Round(10)
  round.begin()
  round.pass(9999, unseated())
  expect round.phase == :racing and clock(round.left_ms) == "0:01"
  round.pass(1, unseated())
  expect round.phase == :rained_off and clock(round.left_ms) == "0:00"
}

test "a helped round earns one star, however it's won" {
  var round = Round(10)
  round.take_help()
  expect round.phase == :ready and round.left_ms == 10_000

  round.begin()
  match each("perfectly", "untidily", "as the rain comes", "in the rain") {
    "perfectly" => round.note_move(perfect())
    "untidily" => round.finish(untidy())
    "as the rain comes" => round.pass(10_000, untidy())
    else => {
      round.pass(10_000, unseated())
      round.carry_on()
      round.note_move(perfect())
    }
  }

  expect stars(round) == 1
}

test "help that comes after the win takes no star away" {
  var round = Round(10)
  round.note_move(perfect())
  round.take_help()
  expect stars(round) == 3 and not round.is_helped
}

expect clock(125_000) == "2:05" and clock(59_001) == "1:00" and clock(1) == "0:01"
