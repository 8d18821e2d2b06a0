// What's true of a whole round, from start to end. Nothing here runs.
import ./round { Round }
import ./survey { Survey }

// All that can happen in a round.
pub type Event = begin | move(Survey) | finish(Survey) | pass(Size, Survey) | carry_on | help

// What someone who watched a round would have noted.
spec data Diary {
  round: Round,
  has_begun: Bool,
  ms_spent: Int,
  has_carried_on: Bool,
  has_had_help: Bool,
}

spec fn watch(seconds: Int, starts_helped: Bool, events: [Event]) -> Diary {
  require 0 < seconds <= 3600

  event = events.last() else return Diary {
    round: Round(seconds, is_helped: starts_helped),
    has_begun: false,
    ms_spent: 0,
    has_carried_on: false,
    has_had_help: starts_helped,
  }

  var diary = watch(seconds, starts_helped, events[..events.size - 1])
  match event {
    :begin => {
      diary.has_begun = true
      diary.round.begin()
    }
    :move(survey) => {
      diary.has_begun = true
      diary.round.note_move(survey)
    }
    :finish(survey) => diary.round.finish(survey)
    :pass(ms, survey) => {
      if diary.has_begun and diary.round.phase is not :done(_) { diary.ms_spent += ms }
      diary.round.pass(ms, survey)
    }
    :carry_on => {
      if diary.round.phase == :rained_off { diary.has_carried_on = true }
      diary.round.carry_on()
    }
    :help => {
      if diary.round.phase is :ready | :racing | :wet { diary.has_had_help = true }
      diary.round.take_help()
    }
  }

  diary
}

// Whatever happens, and in whatever order, the clock shows the time that was allowed, less all that
// passed between the first move and the win. The star for the rain goes to just those who never
// carried on in it, and nobody has to until their time is up. Whoever has had help gets one star.
pub proof fn scores_whole_round(seconds: Int, starts_helped: Bool, events: [Event]) {
  require 0 < seconds <= 3600

  spec diary = watch(seconds, starts_helped, events)
  claim diary.round.left_ms == max(seconds * 1000 - diary.ms_spent, 0)
  claim match diary.round.phase {
    :ready => not diary.has_begun and not diary.has_carried_on
    :racing | :rained_off => diary.has_begun and not diary.has_carried_on
    :wet => diary.has_carried_on
    :done(score) => score.is_dry == not diary.has_carried_on
  }

  claim if diary.has_carried_on { diary.ms_spent >= seconds * 1000 }
  claim diary.round.is_helped == diary.has_had_help
  claim if diary.round.phase is :done(score) {
    score.is_helped == diary.has_had_help and if diary.has_had_help { score.stars() == 1 }
  }

  if events.size > 0 {
    scores_whole_round(seconds, starts_helped, events[..events.size - 1])
  }
}
