// The picnic on the lawn: its blankets, the moves that change them, and its round. Other files read
// it, and change it only through the functions here.
import extra/undo { History }
import ./address
import ./progress
import ./rounds
import ./rules/blanket { Blanket }
import ./rules/choice { Choice }
import ./rules/clubs { Club }
import ./rules/game_state { GameState }
import ./rules/grip { Grip, Nudge, nudged, pull }
import ./rules/picnic { Layout, Picnic }
import ./rules/vector { Vector }

// A drag doesn't change `laid` until it's dropped, so calling one off is just forgetting it.
data Drag { pointer: Int, club: Club, grip: Grip, from: Vector, to: Vector }

pub var choice = address.choice
pub var picnic: Picnic = @choice.picnic()
pub var round = rounds.resumed(@picnic).round
pub var laid: Layout = rounds.resumed(@picnic).blankets
pub var selected: Club? = none
var drag: Drag? = none
var history = History<Layout>.new()

// This goes up whenever a round is set out, so that what belongs to the last one can end with it.
pub var round_number = 0

pub live layout = if @drag is some(drag) {
  replacing(@laid, drag.club, pull(@laid[drag.club], drag.grip, drag.from, drag.to))
} else {
  @laid
}

pub live state = GameState { blankets: @laid, round: @round }
pub live survey = @picnic.survey(@layout)
pub live is_dragging = @drag is not none
pub live is_untouched = @round.phase == :ready and not @round.is_helped and @laid == @picnic.start
pub live can_undo = @round.is_open() and @history.can_undo()
pub live can_redo = @round.is_open() and @history.can_redo()

tested claim @layout.all(blanket => blanket.is_well_laid())

// A round's proofs take it on trust that it's shown the picnic that's on the screen, and that
// nothing moves once it's over.
tested claim @round.allowed_ms == @picnic.seconds * 1000
tested claim if not @round.is_open() { @drag is none and @selected is none }
tested claim if @round.phase == :rained_off { not @survey.is_everyone_seated() }

tested claim if @round.phase is :done(score) {
  @survey.is_everyone_seated() and score.is_tidy == @survey.is_perfect()
}

// ---- Moves ----

pub fn select(club: Club?) {
  if @round.is_open() and not @is_dragging { @selected = club }
}

// Only one pointer drags at a time, and any others are ignored.
pub fn grab(pointer: Int, club: Club, grip: Grip, at: Vector) {
  if @is_dragging or not @round.is_open() { return }
  @selected = club
  @drag = Drag { pointer, club, grip, from: at, to: at }
}

pub fn drag_to(pointer: Int, at: Vector) {
  if edit @drag is some(drag) and drag.pointer == pointer {
    drag.to = at
    if at != drag.from { @round.begin() }
  }
}

pub fn drop(pointer: Int) {
  if @drag?.pointer == pointer { lay(@layout) }
}

pub fn lose(pointer: Int) {
  if @drag?.pointer == pointer { @drag = none }
}

// Calls off a drag if there is one, and otherwise puts the handles away.
pub fn let_go() {
  if @is_dragging { @drag = none } else { @selected = none }
}

// A key that's held down makes one step to undo.
pub fn nudge(change: Nudge, is_repeat: Bool = false) {
  if @is_dragging { return }
  club = @selected else return
  lay(
    replacing(@laid, club, nudged(@laid[club], change)),
    is_new_step: not (is_repeat and @can_undo and not @can_redo),
  )
}

// A move that the page makes for the player.
pub fn lay_as_help(club: Club, blanket: Blanket) {
  @round.take_help()
  lay(replacing(@laid, club, blanket))
}

fn lay(take blankets: Layout, is_new_step: Bool = true) {
  @drag = none
  if blankets == @laid { return }
  if is_new_step { @history.record(@laid) }
  @laid = blankets
  judge(:move)
}

fn replacing(blankets: Layout, club: Club, blanket: Blanket) -> Layout {
  Layout(List.filled_by(blankets.size, i => if i == club { blanket } else { blankets[i] }))
}

// During a drag, the drag is what's undone.
pub fn undo() {
  if @is_dragging {
    @drag = none
  } else if @can_undo {
    @history.undo(edit @laid)
    judge(:move)
  }
}

pub fn redo() {
  if @is_dragging or not @can_redo { return }
  @history.redo(edit @laid)
  judge(:move)
}

// ---- How a round goes on, and ends ----

pub fn start_clock() { @round.begin() }

// If the time runs out during a drag, the blanket is put down where it is.
pub fn pass(time: Duration) {
  ms = Size(time.ms())
  if ms >= @round.left_ms { lay(@layout) }
  @round.pass(ms, @survey)
  wrap_up_if_over()
}

pub fn carry_on() { @round.carry_on() }

pub fn finish() {
  lay(@layout)
  judge(:finish)
}

// What a player can do that may win the round.
type Bid = move | finish

fn judge(bid: Bid) {
  heed_missed_help()
  match bid {
    :move => @round.note_move(@survey)
    :finish => @round.finish(@survey)
  }

  wrap_up_if_over()
}

// A tab that was frozen may not have heard that another took help. That would be lost if the round
// were judged or saved as it stands, so this comes before each of the two.
pub fn heed_missed_help() {
  if rounds.has_news_of_help(@choice, @picnic) { @round.take_help() }
}

fn wrap_up_if_over() {
  if @round.is_open() { return }
  @selected = none
  if @round.phase is :done(score) and @choice is :level(level) {
    progress.record(level, score.stars())
  }
}

// ---- Replacing the round ----

pub fn set_out(state: GameState) {
  (@drag, @selected) = (none, none)
  (@laid, @round) = (state.blankets, state.round)
  @history.clear()
  @round_number += 1
}

pub fn start_over() { set_out(GameState.fresh(@picnic)) }

// Brings another picnic to the lawn, with its unfinished round if it has one.
pub fn open(take wanted: Choice) {
  rounds.look_at(wanted)
  (@picnic, @choice) = (wanted.picnic(), wanted)
  set_out(rounds.resumed(@picnic))
}

// Goes on from where another tab has got to. If no blanket has moved, play here isn't disturbed.
pub fn take_over(theirs: GameState) {
  // If a helped round was started over, Redo mustn't be left to bring the help back for nothing.
  is_help_gone = @round.is_helped and not theirs.round.is_helped
  if theirs.blankets == @laid and theirs.round.is_open() and not is_help_gone {
    @round = theirs.round
  } else {
    set_out(theirs)
  }
}
