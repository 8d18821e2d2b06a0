// Where the lawn was on the screen when a blanket was picked up. It's held there until the blanket
// is put down, since a lawn that moved under the pointer would throw the blanket.
import page { Rect }
import ./game

pub data Hold { play: Rect, page_height: F64 }

var at_press: Hold? = none

pub live hold = if game.is_dragging { @at_press } else { none }

// This has to come before the press changes anything on the page.
pub fn note_press() {
  @at_press = Hold { play: box_of(".play"), page_height: box_of("main").height }
}

fn box_of(selector: Str) -> Rect { page.rect(selector) else panic("the page has no {selector}") }
