// The picnic that's being played. Other files read it, and change it only through the functions
// here.
import storage
import extra/undo { History }
import ./address
import ./preview
import ./progress
import ./rounds
import ./rules/blanket { Blanket }
import ./rules/choice { Choice }
import ./rules/clubs { Club }
import ./rules/game_state { GameState }
import ./rules/grip { Grip, Nudge, nudged, pull }
import ./rules/kept
import ./rules/picnic { Layout, Picnic }
import ./rules/round { Round }
import ./rules/vector { Vector }
import ./sheets
import ./stopwatch { Stopwatch }

const tick = 250ms
const longest_tick = 1s  // A longer silence means that the page was frozen, or the device asleep.

// A drag doesn't change `laid` until it's dropped, so calling one off is just forgetting it.
data Drag { pointer: Int, club: Club, grip: Grip, from: Vector, to: Vector }

pub var choice = address.choice
pub var picnic: Picnic = @choice.picnic()

// What the browser held for this picnic when this tab last looked.
var stored = rounds.find(@choice)

pub var round = resumed().round
pub var selected: Club? = none
pub var laid: Layout = resumed().blankets
var drag: Drag? = none
var history = History<Layout>.new()

// This goes up whenever a round is set out, so that what belongs to the last one can end with it.
pub var round_number = 0

pub live layout = if @drag is some(drag) {
  replacing(@laid, drag.club, pull(@laid[drag.club], drag.grip, drag.from, drag.to))
} else {
  @laid
}

pub live state = GameState { blankets: @laid, round: @round }
pub live survey = @picnic.survey(@layout)
pub live is_dragging = @drag is not none
pub live is_untouched = @round.phase == :ready and not @round.is_helped and @laid == @picnic.start
pub live can_undo = @round.is_open() and @history.can_undo()
pub live can_redo = @round.is_open() and @history.can_redo()

// A picnic that was only looked at, or has been won, has no round to lose.
pub live is_unfinished = not (@is_untouched or preview.is_showing or @round.phase is :done(_))

// What the browser should hold.
live unfinished = if @is_unfinished { some(kept.text_of(@state)) } else { none }

tested claim @layout.all(blanket => blanket.is_well_laid())

// A round's proofs take it on trust that it's shown the picnic that's on the screen, and that
// nothing moves once it's over.
tested claim @round.allowed_ms == @picnic.seconds * 1000
tested claim if not @round.is_open() { @drag is none and @selected is none }
tested claim if @round.phase == :rained_off { not @survey.is_everyone_seated() }

tested claim if @round.phase is :done(score) {
  @survey.is_everyone_seated() and score.is_tidy == @survey.is_perfect()
}

fn replacing(blankets: Layout, club: Club, blanket: Blanket) -> Layout {
  Layout(List.filled_by(blankets.size, i => if i == club { blanket } else { blankets[i] }))
}

pub fn select(club: Club?) {
  if @round.is_open() and not @is_dragging { @selected = club }
}

// Only one pointer drags at a time, and any others are ignored.
pub fn grab(pointer: Int, club: Club, grip: Grip, at: Vector) {
  if @is_dragging or not @round.is_open() { return }
  @selected = club
  @drag = Drag { pointer, club, grip, from: at, to: at }
}

pub fn drag_to(pointer: Int, at: Vector) {
  if edit @drag is some(drag) and drag.pointer == pointer {
    drag.to = at
    if at != drag.from { @round.begin() }
  }
}

pub fn drop(pointer: Int) {
  if @drag?.pointer == pointer { lay(@layout) }
}

pub fn lose(pointer: Int) {
  if @drag?.pointer == pointer { @drag = none }
}

// Calls off a drag if there is one, and otherwise puts the handles away.
pub fn let_go() {
  if @is_dragging { @drag = none } else { @selected = none }
}

// A key that's held down makes one step to undo.
pub fn nudge(change: Nudge, is_repeat: Bool = false) {
  if @is_dragging { return }
  club = @selected else return
  lay(
    replacing(@laid, club, nudged(@laid[club], change)),
    is_new_step: not (is_repeat and @can_undo and not @can_redo),
  )
}

fn lay(take blankets: Layout, is_new_step: Bool = true) {
  @drag = none
  if blankets == @laid { return }
  if is_new_step { @history.record(@laid) }
  @laid = blankets
  note_move()
}

fn note_move() {
  heed_missed_help()
  @round.note_move(@survey)
  wrap_up_if_over()
}

fn wrap_up_if_over() {
  if @round.is_open() { return }
  @selected = none
  if @round.phase is :done(score) and @choice is :level(level) {
    progress.record(level, score.stars())
  }
}

// During a drag, the drag is what's undone.
pub fn undo() {
  if @is_dragging {
    @drag = none
  } else if @can_undo {
    @history.undo(edit @laid)
    note_move()
  }
}

pub fn redo() {
  if @is_dragging or not @can_redo { return }
  @history.redo(edit @laid)
  note_move()
}

task bring_the_rain {
  run while @round.phase == :racing and sheets.current is none

  // Timers come late on a busy device, so the time is measured and not counted in ticks.
  var last_ms = Stopwatch.ms()
  loop {
    await sleep(tick)

    // A tab that was frozen may not have heard of another's moves.
    if catch_up() { return }

    now_ms = Stopwatch.ms()
    if Window.is_visible() { pass(min(Duration.from_ms(now_ms - last_ms), longest_tick)) }
    last_ms = now_ms
  }
}

// If the time runs out during a drag, the blanket is put down where it is.
pub fn pass(time: Duration) {
  ms = Size(time.ms())
  if ms >= @round.left_ms { lay(@layout) }
  @round.pass(ms, @survey)
  wrap_up_if_over()
}

pub fn start_clock() { @round.begin() }

// A move that the page makes for the player.
pub fn lay_as_help(club: Club, blanket: Blanket) {
  @round.take_help()
  lay(replacing(@laid, club, blanket))
}

pub fn finish() {
  lay(@layout)
  heed_missed_help()
  @round.finish(@survey)
  wrap_up_if_over()
}

pub fn carry_on() { @round.carry_on() }

pub fn set_out(state: GameState) {
  (@drag, @selected) = (none, none)
  (@laid, @round) = (state.blankets, state.round)
  @history.clear()
  @round_number += 1
  bring_the_rain.restart()
}

pub fn start_over() { set_out(GameState.fresh(@picnic)) }

// The round that was stored, or else a fresh one.
fn resumed() -> GameState {
  if @stored is some(text) and kept.read(text, @picnic) is some(state) { return state }
  GameState.fresh(@picnic)
}

// Brings another picnic to the lawn, with its unfinished round if it has one.
pub fn open(take wanted: Choice) {
  (@picnic, @stored) = (wanted.picnic(), rounds.find(wanted))
  @choice = wanted
  set_out(resumed())
}

task keep_the_round {
  restart on @choice, @unfinished

  if @unfinished == @stored { return }
  if @unfinished is not none { heed_missed_help() }
  rounds.keep(@choice, @unfinished)
  @stored = rounds.find(@choice)
  if @stored is not none { address.hold_for_reload() }
}

live other_tabs = storage.watch(rounds.prefix, on.outside_change: _ = catch_up())

// A picnic has one round, however many tabs show it. Otherwise the clock of a tab that was left
// behind would save its old round over the new. Returns whether there was anything to take in.
pub fn catch_up() -> Bool {
  found = rounds.find(@choice)
  if found == @stored { return false }

  @stored = found
  theirs = resumed()

  // If a helped round was started over, Redo mustn't be left to bring the help back for nothing.
  is_help_gone = @round.is_helped and not theirs.round.is_helped
  if theirs.blankets == @laid and theirs.round.is_open() and not is_help_gone {
    // Only the clock has changed, so play isn't disturbed. The other tab has counted the time so
    // far.
    @round = theirs.round
    bring_the_rain.restart()
  } else {
    set_out(theirs)
  }

  true
}

// A tab that was frozen may not have heard that another took help. It mustn't win the round, or
// save over it, as if there had been none.
fn heed_missed_help() {
  latest = rounds.find(@choice) else return
  if latest != @stored and kept.read(latest, @picnic) is some(state) and state.round.is_helped {
    @round.take_help()
  }
}
