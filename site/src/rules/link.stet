// What follows the # in a link: a picnic, and perhaps a layout for it, as in
// "surprise-7::blankets=260,190,240,180,0,oval;640,190.5,300,180,45,triangle;…".
// A helped round's has "helped;" before its first blanket.
// Anyone can write a link, so its blankets are checked before they're played.
import ./blanket { Blanket, Shape }
import ./choice { Choice }
import ./clubs { max_clubs }
import ./game_state { GameState }
import ./picnic { Layout, Picnic }
import ./round { Round }

// A guest list can't have two colons on a line, so no picnic's own part has this in it.
const marker = "::blankets="

// This comes before the blankets, so that a link that's cut short can't keep them and lose it.
const help_mark = "helped;"

// The blankets are still as they were written, since it takes the picnic to judge them.
pub data Link { choice: Choice, blankets: Text?, is_helped: Bool = false }

pub fn Link.read(fragment: Str) -> Link? {
  (named, blankets) = fragment.cut_text(marker)
  Link {
    choice: try Choice.read(named),
    blankets: blankets.map(written => Text(written.strip_prefix(help_mark) else written)),
    is_helped: blankets is some(written) and written.starts_with(help_mark),
  }
}

// The fragment for a picnic with these blankets, ready to go in an address.
pub fn fragment_for(choice: Choice, layout: Layout, is_helped: Bool) -> Text {
  help = if is_helped { help_mark } else { "" }
  choice.fragment().percent_encode() + marker + help + layout.map(text_of).join(";")
}

// The numbers have all their digits, since a hair's breadth can unseat a guest. The shape comes
// last, so that a link that was cut short can't pass for another layout.
fn text_of(blanket: Blanket) -> Text {
  (width, height) = blanket.given_size()
  "{blanket.center.x},{blanket.center.y},{width},{height},{blanket.degrees},{blanket.shape.name}"
}

fn read_blanket(text: Str) -> Blanket? {
  [x, y, width, height, degrees, shape] = text.split(',').list() else return none
  at = (try x.to_float(), try y.to_float())
  size = (try width.to_float(), try height.to_float())
  Blanket(try Shape.from_name(shape), at, size, degrees: try degrees.to_float()).drawn_in_place()
}

// The round that a link begins. Its blankets are only to be had this way, with any help.
pub fn Link.opening(self, picnic: Picnic) -> GameState? {
  claim if result is some(state) {
    identical(some(state.blankets), @layout(picnic))
      and state.round.is_helped == @is_helped
      and state.round.phase == :ready
      and state.round.left_ms == picnic.seconds * 1000
  }

  GameState { blankets: try @layout(picnic), round: Round(picnic.seconds, is_helped: @is_helped) }
}

// The link's layout for its picnic, unless it has none, or one that can't be read or doesn't suit.
fn Link.layout(self, picnic: Picnic) -> Layout? {
  claim if result is some(layout) {
    layout.size == picnic.start.size and every blanket in layout { blanket.is_well_laid() }
  }

  claim if result is some(layout) and not picnic.may_change_shapes {
    every club, blanket in layout { blanket.shape == picnic.start[club].shape }
  }

  // A level's stars are saved, so no link may lay one out.
  claim if @choice is :level(_) { result is none }

  if @choice is :level(_) { return none }

  written = try @blankets
  var blankets = List<Blanket>()
  for text in written.split(';') {
    if blankets.size == max_clubs { return none }
    blankets.push(try read_blanket(text))
  }

  layout = Layout(blankets)
  if picnic.allows(layout) { layout } else { none }
}
