// A layout for a typed picnic, with what a player gets by laying all of it. Any code may propose a
// layout, but the figures come only from here, and so from the survey that the player's own gets.
import ./picnic { Layout, Picnic }

pub type Answer {
  pub readonly picnic: Picnic,
  pub readonly layout: Layout,
  pub readonly seated: Int,
  pub readonly nobodys_count: Int,
}
  claim @layout.size == @picnic.start.size
  claim every blanket in @layout { blanket.is_well_laid() }
  claim @seated == @picnic.survey(@layout).seating.seated_count()
  claim @nobodys_count == @picnic.survey(@layout).nobodys_count()

// This is none unless each club has a blanket that a player could have put down.
pub fn Answer.of(picnic: Picnic, layout: Layout) -> Answer? {
  claim (result is none)
    == (layout.size != picnic.start.size or any blanket in layout { not blanket.is_well_laid() })

  claim if result is some(answer) {
    identical(answer.picnic, picnic) and identical(answer.layout, layout)
  }

  if layout.size != picnic.start.size { return none }
  if not layout.all(blanket => blanket.is_well_laid()) { return none }

  survey = picnic.survey(layout)
  Answer {
    picnic,
    layout,
    seated: survey.seating.seated_count(),
    nobodys_count: survey.nobodys_count(),
  }
}

pub fn Answer.is_perfect(self) -> Bool {
  claim if @picnic.survey(@layout) returns survey { result == survey.is_perfect() }

  @seated == @picnic.guests.size and @nobodys_count == 0
}

// Whether a layout with these figures would be a better answer.
pub fn Answer.is_beaten_by(self, seated: Int, nobodys_count: Int) -> Bool {
  seated > @seated or seated == @seated and nobodys_count < @nobodys_count
}

// A better layout may have been missed, so this never calls a list impossible.
pub fn Answer.in_words(self) -> Text {
  if @is_perfect() { return "This picnic has a perfect layout." }
  if @seated < @picnic.guests.size {
    return "The best layout found seats {@seated} of {@picnic.guests.size}."
  }

  "Everyone can be seated. The best layout found wastes {@nobodys_count.with_noun("patch", "patches")}."
}
