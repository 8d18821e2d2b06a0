// The lawn stays still on the screen while a blanket is held.
import random
import test_tabs { BoundingBox, BrowserTab, css, open_blank_tab, open_tab, wait }
import ./helpers {
  choir_start, drag, is_in_hand_at, link_to, pair_list, place_of, point, seated, with_blankets,
}
import ./rules/blanket { Blanket }
import ./rules/samples { list_of }

with test_tabs

fn open_touch_screen(width: Int, height: Int, address: Str) -> BrowserTab {
  tab = open_blank_tab()
  tab.add_touch_screen()
  tab.resize(width, height)
  tab.visit(address)
  tab
}

fn lawn(tab: BrowserTab) -> BoundingBox { tab.bounding_box(css("#lawn")) }

fn scroll_to_bottom(tab: BrowserTab) {
  tab.scroll_by(css("#lawn"), 0.0, 5000.0)
  wait(1s)
}

// Slides a finger so many pixels to the right across the screen, whatever the lawn does under it.
// It aims at the whole page, since aiming at the lawn would first scroll all of that into view.
fn slide_finger(tab: BrowserTab, from: (F64, F64), pixels: F64) {
  (page, box) = (css("main"), lawn(tab))
  (x, y) = (box.x + from.0 * box.width / 900.0, box.y + from.1 * box.width / 900.0)
  tab.finger_down(page, x, y - tab.bounding_box(page).y)
  for share in [0.25, 0.5, 0.75, 1.0] {
    tab.finger_move(page, x + share * pixels, y - tab.bounding_box(page).y)
  }

  tab.finger_up()
}

test "on a phone that's scrolled down, a small drag under the card is a small move" {
  set_time_limit(120s)
  tab = open_touch_screen(390, 844, link_to(pair_list))
  drag(tab, choir_start, (400.0, 320.0))
  scroll_to_bottom(tab)
  slide_finger(tab, (450.0, 320.0), -20.0)
  expect is_in_hand_at(tab, (352.0, 320.0)) and seated(tab) == 2
}

test "on a tablet that's scrolled down, a small drag is a small move" {
  set_time_limit(120s)
  tab = open_touch_screen(820, 1100, "/#level-1")
  drag(tab, (260.0, 190.0), (476.0, 190.0))
  drag(tab, (450.0, 450.0), (660.0, 270.0))
  scroll_to_bottom(tab)
  slide_finger(tab, (660.0, 270.0), 20.0)
  expect is_in_hand_at(tab, (682.0, 270.0)) and seated(tab) == 13
}

test "on a phone that's scrolled down, a drag that shortens the list of patches goes straight" {
  set_time_limit(120s)
  tab = open_touch_screen(390, 844, link_to("Ada: Chess\nBo: Choir\nCy: Chess, Swim, Choir"))
  drag(tab, (640.0, 190.0), (520.0, 400.0))
  drag(tab, (380.0, 500.0), (680.0, 200.0))
  drag(tab, (260.0, 190.0), (300.0, 400.0))
  scroll_to_bottom(tab)
  slide_finger(tab, (300.0, 400.0), -40.0)
  expect is_in_hand_at(tab, (204.0, 400.0))
}

// Blankets in a heap. They seat the one guest, so a drag has a card and many patches to take away.
fn heap(clubs: Str) -> Text {
  blankets = List.filled_by(clubs.size, club => {
    Blanket(:rectangle, (450.0, 320.0), (500.0, 160.0), degrees: 36.0 * F64(club))
  })

  with_blankets(link_to(list_of([(clubs, 1)])), blankets)
}

const windows = [(390, 844), (820, 1100), (844, 390), (1000, 420), (1280, 530), (1280, 800)]

// The blanket's middle, one of its dots, and its arrow.
const grips = [".bounds", "g:has(> .stretcher):nth-child(2)", "g:has(> .knob)"]

test "in any window, however it's scrolled, the lawn is still from a press to its release" {
  set_time_limit(240s)
  (number, clubs) = (each(0..windows.size), each("ABC", "ABCDE"))
  var rng = random.new(10 * number + clubs.size)
  tab = open_tab(heap(clubs))
  tab.resize(windows[number].0, windows[number].1)
  for scroll in [5000.0, -300.0 * rng.float()] {
    for grip in grips {
      tab.press("{1 + rng.below(clubs.size)}")
      tab.scroll_by(css("#lawn"), 0.0, scroll)
      wait(1s)
      point(tab, place_of(tab, grip))
      before = lawn(tab)
      tab.pointer_down()
      for _ in 0..3 {
        expect lawn(tab) == before
        point(tab, (900.0 * rng.float(), 640.0 * rng.float()))
      }

      expect lawn(tab) == before
      tab.scroll_by(css("#lawn"), 0.0, 400.0 * rng.float() - 200.0)
      wait(1s)
      expect lawn(tab) == before
      tab.pointer_up()
      tab.press("ctrl+z")
    }
  }
}
