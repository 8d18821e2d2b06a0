// One try at a picnic: the race against the rain, and how it ends.
import json { Json }
import ./survey { Survey }

// Seating everyone earns one star. Without help, being tidy and being dry each earn another.
pub data Score { is_tidy: Bool, is_dry: Bool, is_helped: Bool = false }

pub type Stars = Int where 1 <= it <= 3

pub fn Score.stars(self) -> Stars {
  claim if @is_helped { result == 1 }
  claim if not @is_helped {
    result == if @is_tidy and @is_dry { 3 } else if @is_tidy or @is_dry { 2 } else { 1 }
  }

  if @is_helped { return 1 }
  1 + [@is_tidy, @is_dry].count(is_earned => is_earned)
}

pub type Phase =
  | ready  // The clock waits for the first move.
  | racing
  | rained_off  // The rain came while someone was still waiting.
  | wet         // The player chose to carry on in it.
  | done(Score)

pub type Round {
  pub readonly phase: Phase,
  pub readonly allowed_ms: Int,
  pub readonly left_ms: Int,
  pub readonly is_helped: Bool = false,
}
  claim 0 <= @left_ms <= @allowed_ms and @allowed_ms > 0
  // The sky, which is drawn from the clock, agrees with the phase.
  claim match @phase {
    :ready => @left_ms == @allowed_ms
    :racing => @left_ms > 0
    :rained_off | :wet => @left_ms == 0
    :done(score) => score.is_dry or @left_ms == 0
  }
  // A round only goes forward, whatever methods it's given later.
  claim every method { @phase == old @phase or may_follow(old @phase, @phase) }
  claim every method { @allowed_ms == old @allowed_ms }
  claim every method except [pass] { @left_ms == old @left_ms }
  claim every method except [carry_on] {
    if old @phase == :rained_off { self == old self }
  }
  claim every method {
    if old @is_helped { @is_helped }
  }
  claim every method except [take_help] { @is_helped == old @is_helped }

// Reading a round checks its claims, so not even a stored one can break them.
pub Round is Json

spec fn may_follow(before: Phase, after: Phase) -> Bool {
  match before {
    :ready => after is :racing | :done(Score { is_dry: true, .. })
    :racing => after is :rained_off | :done(Score { is_dry: true, .. })
    :rained_off => after is :wet
    :wet => after is :done(Score { is_dry: false, .. })
    :done(_) => false
  }
}

// An edit's round, or a link's, is helped from the start if the one that it came from was.
pub fn Round.new(seconds: Int, is_helped: Bool = false) -> Round {
  require 0 < seconds <= 3600
  claim result.phase == :ready and result.left_ms == seconds * 1000
  claim result.is_helped == is_helped

  Round { phase: :ready, allowed_ms: seconds * 1000, left_ms: seconds * 1000, is_helped }
}

pub fn Round.is_open(self) -> Bool {
  claim result == (@phase is not (:rained_off | :done(_)))

  @phase is :ready | :racing | :wet
}

pub fn Round.is_raining(self) -> Bool {
  claim if @phase is not :done(_) { result == (@phase is :rained_off | :wet) }

  @left_ms == 0
}

// How far the rain has come, from 0 to 1.
pub fn Round.gloom(self) -> F64 { 1.0 - F64(@left_ms) / F64(@allowed_ms) }

// Whatever happens in a round, it can only be won with everyone seated, a star for tidiness means
// that no region is nobody's, help leaves just one star, and a score that's been given stands.
spec fn is_fair(before: Round, after: Round, survey: Survey) -> Bool {
  if before.phase is :done(_) { return after == before }
  :done(score) = after.phase else return true

  (every seat in survey.seating.seats { seat is not none })
    and score.is_tidy == survey.is_perfect()
    and score.is_dry == (before.phase is :ready | :racing)
    and score.is_helped == before.is_helped
}

pub fn Round.begin(edit self) {
  claim if old @phase == :ready { @phase == :racing } else { self == old self }

  if @phase == :ready { @phase = :racing }
}

pub fn Round.take_help(edit self) {
  claim @is_helped == (old @is_helped or old @is_open())
  claim @phase == old @phase

  if @is_open() { @is_helped = true }
}

// A perfect layout ends the round by itself.
pub fn Round.note_move(edit self, survey: Survey) {
  claim is_fair(old self, self, survey)
  claim if old @is_open() { (@phase is :done(_)) == survey.is_perfect() }
  claim if @phase is not :done(_) {
    @phase == if old @phase == :ready { Phase.racing } else { old @phase }
  }

  @begin()
  if survey.is_perfect() { @finish(survey) }
}

// Starts the picnic, if everyone has a seat.
pub fn Round.finish(edit self, survey: Survey) {
  claim is_fair(old self, self, survey)
  claim if old @is_open() { (@phase is :done(_)) == survey.is_everyone_seated() }
  claim @phase is :done(_) or self == old self

  if @is_open() and survey.is_everyone_seated() {
    @phase =
      :done(Score { is_tidy: survey.is_perfect(), is_dry: @phase != :wet, is_helped: @is_helped })
  }
}

// Guests who are all seated when the rain comes have beaten it, however untidily.
pub fn Round.pass(edit self, ms: Size, survey: Survey) {
  claim is_fair(old self, self, survey)
  claim if old @phase != :racing { self == old self }
  claim if old @phase == :racing { (@phase == :racing) == (ms < old @left_ms) }
  claim if old @phase == :racing { @left_ms == max(old @left_ms - ms, 0) }
  claim if old @phase == :racing and ms >= old @left_ms {
    (@phase == :rained_off) == any seat in survey.seating.seats { seat is none }
  }

  if @phase != :racing { return }
  if ms >= @left_ms {
    if survey.is_everyone_seated() { @finish(survey) } else { @phase = :rained_off }
  }

  @left_ms -= min(ms, @left_ms)
}

pub fn Round.carry_on(edit self) {
  claim if old @phase == :rained_off { @phase == :wet } else { self == old self }

  if @phase == :rained_off { @phase = :wet }
}

// A time in minutes and seconds. It's rounded up, so it only says 0:00 once the rain has come.
pub fn clock(ms: Int) -> Text {
  seconds = ms.ceil_div(1000)
  "{seconds / 60}:{(seconds % 60).zero_pad(2)}"
}
