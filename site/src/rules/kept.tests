import random
import ./blanket { Blanket }
import ./guest_list
import ./levels
import ./samples { Move, Sample, is_on_the_lawn, moved, spot }
import ./vector { Vector }

fn typed_picnic() -> Picnic {
  guest_list.read("Ada: Chess\nBo: Choir\nCy: Chess, Choir").picnic()
}

fn under_way(picnic: Picnic, ms: Size = 5000) -> GameState {
  var round = Round(picnic.seconds)
  round.begin()
  round.pass(ms, picnic.survey(picnic.start))
  GameState { blankets: picnic.start, round }
}

test "any round that can be played comes back exactly" (
  sample: Sample,
  moves: List<Move>,
  ms: u16,
) {
  picnic = typed_picnic()
  round = under_way(picnic, ms: ms).round
  var blanket = sample.loose().kept_on_lawn()
  for move in moves {
    blanket = moved(blanket, move)
    state = GameState { blankets: [blanket, picnic.start[1]], round }
    expect read(text_of(state), picnic) == state
  }
}

test "each level's round comes back in any weather" {
  for picnic in levels.all {
    var state = under_way(picnic, ms: 3_600_000)
    expect state.round.phase == :rained_off and read(text_of(state), picnic) == state
    state.round.carry_on()
    expect state.round.phase == :wet and read(text_of(state), picnic) == state
  }
}

test "a helped round comes back helped, and one from before there was help comes back unhelped" {
  picnic = guest_list.read("Eve: Judo").picnic()
  var state = under_way(picnic)
  blanket = `{"shape":"rectangle","center":{"x":450,"y":320},"width":240,"height":180,"degrees":0}`
  round = `{"phase":"racing","allowed_ms":120000,"left_ms":115000}`
  expect read("\{\"blankets\":[{blanket}],\"round\":{round}}", picnic) == state
  expect not state.round.is_helped

  state.round.take_help()
  expect read(text_of(state), picnic)?.round.is_helped == true
}

test "a round that's damaged, or that couldn't have been played, is refused" {
  picnic = levels.all[0]
  text = text_of(under_way(picnic))
  expect read(text, picnic) is not none
  for (sound, damaged) in [
    ("}}", "}"),
    (`"racing"`, `"ready"`),
    (`"racing"`, `"wet"`),
    (`"racing"`, `{"done":{"is_tidy":true,"is_dry":true}}`),
    ("115000", "120001"),
    ("115000", "0"),
    ("120000", "900000"),
    (`"oval"`, `"triangle"`),
    (`"x":260`, `"x":119.9`),
    (`"width":240`, `"width":79`),
    (`"width":240`, `"width":1e308`),
    (`"degrees":0`, `"degrees":1e308`),
    (`"degrees":0`, `"degrees":0,"full_size":[300,180]`),
  ] {
    expect text.contains(sound) and read(text.replace(sound, damaged), picnic) is none
  }

  expect read(text_of(GameState { ..under_way(picnic), blankets: [picnic.start[0]] }), picnic)
    is none
}

test "the rain can't have stopped a round in which everyone has a seat" {
  picnic = levels.all[0]
  blankets = picnic.perfect_layout else panic("every level has a perfect layout")
  expect read(text_of(GameState { ..under_way(picnic), blankets }), picnic) is not none
  expect read(text_of(GameState { ..under_way(picnic, ms: 120_000), blankets }), picnic) is none
}

test "whatever numbers were stored, a blanket that comes back is wholly on the lawn" (
  sample: Sample,
  field: u8,
  number: F64,
) {
  picnic = typed_picnic()
  sound = sample.loose().kept_on_lawn()
  for blanket in [
    sample.loose(),
    Blanket { ..sound, center: Vector { ..sound.center, x: number } },
    Blanket { ..sound, center: sound.center + spot(field, field) / 100.0 },
    Blanket { ..sound, width: number },
    Blanket { ..sound, degrees: number },
    Blanket { ..sound, full_size: (number, sound.height) },
  ] {
    text = text_of(GameState { ..under_way(picnic), blankets: [blanket, picnic.start[1]] })
    state = read(text, picnic) else continue
    expect is_on_the_lawn(state.blankets[0])
    expect picnic.survey(state.blankets).seating.places().size == 3
  }
}

test "the rounds that are kept are the twenty unfinished ones that were played last" (seed: u16) {
  var rng = random.new(seed), order = List<Text>(), stored = List<Text>(), wanted = List<Text>()
  for _ in 0..100 {
    key = "picnic {rng.below(30)}"
    stored.retain(other => other != key)
    wanted.retain(other => other != key)
    if rng.below(6) == 0 { continue }  // That round was won, which leaves its key in the order.

    wanted.push(key)
    if wanted.size > 20 { _ = wanted.remove(0) }
    order = most_recent(key, stored + [key], order)
    stored = order.sorted()
    expect order == wanted.reversed()
  }
}

expect most_recent("c", ["a", "b", "c"], ["gone", "b", "b"]) == ["c", "b", "a"]
