// One try at a picnic: the race against the rain, and how it ends.
import ./survey { Survey }

// Seating everyone earns one star, and each of these earns another.
pub data Score { is_tidy: Bool, is_dry: Bool }

pub type Stars = Int where 1 <= it <= 3

pub fn Score.stars(self) -> Stars { 1 + [@is_tidy, @is_dry].count(is_earned => is_earned) }

pub type Phase =
  | ready  // The clock waits for the first move.
  | racing
  | rained_off  // The rain came while someone was still waiting.
  | wet         // The player chose to carry on in it.
  | done(Score)

pub type Round {
  pub readonly phase: Phase,
  pub readonly allowed_ms: Int,
  pub readonly left_ms: Int,
}
  claim 0 <= @left_ms <= @allowed_ms

pub fn Round.new(seconds: Int) -> Round {
  require 0 < seconds <= 3600

  Round { phase: :ready, allowed_ms: seconds * 1000, left_ms: seconds * 1000 }
}

pub fn Round.is_open(self) -> Bool { @phase is :ready | :racing | :wet }
pub fn Round.is_raining(self) -> Bool { @left_ms == 0 }

// How far the rain has come, from 0 to 1.
pub fn Round.gloom(self) -> F64 { 1.0 - F64(@left_ms) / F64(@allowed_ms) }

// Whatever happens in a round, it can only be won with everyone seated, a star for tidiness means
// that no region is nobody's, and a score that's been given stands.
spec fn is_fair(before: Round, after: Round, survey: Survey) -> Bool {
  if before.phase is :done(_) { return after == before }
  :done(score) = after.phase else return true

  (every seat in survey.seating.seats { seat is not none })
    and score.is_tidy == survey.is_perfect()
    and score.is_dry == (before.phase is :ready | :racing)
}

pub fn Round.begin(edit self) {
  claim self == old self or (old @phase == :ready and @phase == :racing)

  if @phase == :ready { @phase = :racing }
}

// A perfect layout ends the round by itself.
pub fn Round.note_move(edit self, survey: Survey) {
  claim is_fair(old self, self, survey)
  claim if old @is_open() { (@phase is :done(_)) == survey.is_perfect() }

  @begin()
  if survey.is_perfect() { @finish(survey) }
}

// Starts the picnic, if everyone has a seat.
pub fn Round.finish(edit self, survey: Survey) {
  claim is_fair(old self, self, survey)
  claim if old @is_open() { (@phase is :done(_)) == survey.is_everyone_seated() }

  if @is_open() and survey.is_everyone_seated() {
    @phase = :done(Score { is_tidy: survey.is_perfect(), is_dry: @phase != :wet })
  }
}

// Guests who are all seated when the rain comes have beaten it, however untidily.
pub fn Round.pass(edit self, ms: Size, survey: Survey) {
  claim is_fair(old self, self, survey)
  claim if old @phase == :racing {
    (@phase == :racing) == (ms < old @left_ms)
  } else {
    self == old self
  }

  if @phase != :racing { return }
  @left_ms -= min(ms, @left_ms)
  if @left_ms > 0 { return }

  if survey.is_everyone_seated() { @finish(survey) } else { @phase = :rained_off }
}

pub fn Round.carry_on(edit self) {
  claim self == old self or (old @phase == :rained_off and @phase == :wet)

  if @phase == :rained_off { @phase = :wet }
}

// A time in minutes and seconds. It's rounded up, so it only says 0:00 once the rain has come.
pub fn clock(ms: Int) -> Text {
  seconds = ms.ceil_div(1000)
  "{seconds / 60}:{(seconds % 60).zero_pad(2)}"
}
