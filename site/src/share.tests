// "Copy link", from the sender's lawn to the friend's.
import random
import test_tabs { BrowserTab, css, open_tab, role, wait }
import ./helpers {
  agree_to_help, chess_raised, chess_start, choir_start, drag, forecast, found, hems, hold,
  is_chess_at, is_choir_at, is_helped, kept_keys, lay_one, link_to, make_small_move, outcome, press,
  short_list, size_in_hand, snapshot, stars, title, type_in, win_by_help_alone,
}
import ./rules/samples { list_of, one_of_each }

with test_tabs

const copied = "Copied. The link opens this picnic, with its guests' names and your blankets."

// A whole link, as an address on this site.
fn address_in(link: Str) -> Text {
  (page, some(rest)) = link.cut('#') else panic("{link} names no picnic")
  expect page.starts_with("http") and page.ends_with("/")
  "/#{rest}"
}

fn copy_from(tab: BrowserTab) -> Text {
  tab.click("Copy link")
  expect tab.is_visible(copied)
  address_in(tab.copied() else panic("nothing was copied"))
}

fn friend_of(tab: BrowserTab) -> BrowserTab { open_tab(copy_from(tab), browser: "friend") }

fn count(tab: BrowserTab) -> Text { tab.texts(css(".count")).join("") }

// Each blanket, where each guest is, and the list of patches with its names.
fn scene(tab: BrowserTab) -> (List<Text?>, List<Text?>, List<Text>) {
  guests = List.filled_by(tab.count(css(".guest")), i => {
    tab.attribute(css(":nth-child({i + 1} of .guest)"), "style")
  })

  (hems(tab), guests, tab.texts(css(".count, .ledger li")))
}

fn chess_moved_up_ten_seconds_ago() -> BrowserTab {
  tab = open_tab(link_to(short_list))
  drag(tab, chess_start, chess_raised)
  wait(10100ms)
  expect forecast(tab) == ["Rain in 2:50"]
  tab
}

fn expect_friend_to_play_on(sender: BrowserTab, address: Str) {
  friend = open_tab(address, browser: "friend")
  wait(5s)
  expect forecast(sender) == ["Rain in 2:45"] and sender.is_enabled("Undo")
  expect is_chess_at(friend, chess_raised) and is_choir_at(friend, choir_start)
  expect count(friend) == "2 of 3 seated" and forecast(friend) == ["Rain in 3:00"]
  drag(friend, choir_start, (400.0, 280.0))
  expect stars(friend) == "3 of 3 stars"
}

test "a friend plays on from an unfinished round, while the sender's clock runs on" {
  set_time_limit(120s)
  tab = chess_moved_up_ten_seconds_ago()
  before = (snapshot(tab), tab.address())
  address = copy_from(tab)
  expect (snapshot(tab), tab.address()) == before
  expect_friend_to_play_on(tab, address)
}

shared type Stubborn { is_willing: Bool = false }

Stubborn is Copier {
  fn write(self, _text: Str) -> Copier.write {
    if @is_willing { :copied } else { :refused }
  }
}

test "if the browser won't copy, the page shows the link" with Copier = Stubborn {} {
  set_time_limit(120s)
  tab = chess_moved_up_ten_seconds_ago()
  tab.click("Copy link")
  field = role(:field, "This browser wouldn't copy the link, so copy it from here.")
  expect tab.is_focused(field) and not tab.is_visible(copied)

  // The arrows belong to the field, though a blanket is in hand.
  tab.press("left")
  expect_friend_to_play_on(tab, address_in(tab.value(field)))

  drag(tab, chess_raised, (260.0, 200.0))
  expect hems(open_tab(address_in(tab.value(field)), browser: "other")) == hems(tab)
  tab.visit("/#surprise-7")
  expect tab.count(field) == 0

  tab.click("Copy link")
  expect tab.count(field) == 1
  Copier.is_willing = true
  tab.click("Copy link")
  expect tab.count(field) == 0 and tab.is_visible(copied)
}

test "a winning layout waits for the friend to start the picnic" {
  set_time_limit(120s)
  tab = open_tab(link_to(short_list))
  drag(tab, choir_start, (400.0, 320.0))
  friend = friend_of(tab)
  wait(5s)
  expect stars(tab) == "3 of 3 stars" and scene(friend) == scene(tab)
  expect count(friend) == "3 of 3 seated" and forecast(friend) == ["Rain in 3:00"]
  expect friend.texts(css(".outcome p")) == ["Everyone has a seat"]

  friend.click("Start the picnic")
  expect stars(friend) == "3 of 3 stars"
  friend.click("Play again")
  expect is_choir_at(friend, choir_start)
}

test "a blanket that's drawn smaller is the same for the friend, and remembers its size" {
  set_time_limit(120s)
  tab = open_tab(link_to(short_list))
  drag(tab, choir_start, (890.0, 10.0))
  tab.press("1")
  press(tab, "shift+right", times: 42)
  expect size_in_hand(tab) == (900.0, 180.0)
  press(tab, "e", times: 30)

  friend = friend_of(tab)
  friend.press("1")
  expect scene(friend) == scene(tab) and size_in_hand(friend).0 <= 640.0
  press(friend, "q", times: 30)
  expect size_in_hand(friend) == (900.0, 180.0)
}

// Drags each blanket from where it starts toward the middle, stretches it and turns it.
fn tangle(tab: BrowserTab, starts: [(F64, F64)]) {
  for club, from in starts {
    to = (from.0 * 0.37 + 283.1, from.1 * 0.41 + 188.3)
    tab.press("{club + 1}")
    drag(tab, from, to)
    drag(tab, (to.0 + 120.0, to.1 + 90.0), (to.0 + 233.3, to.1 + 151.7))
    press(tab, "e", times: 3 + 4 * club)
  }
}

fn rained_off_surprise() -> BrowserTab {
  tab = open_tab("/#surprise-7")
  before = hems(tab)
  tangle(tab, [(260.0, 190.0), (640.0, 190.0), (260.0, 450.0), (640.0, 450.0)])
  wait(331s)
  expect outcome(tab) == ["Here comes the rain!"] and hems(tab).all(hem => not before.has(hem))
  tab
}

test "a round that stopped for rain is dry for the friend, who can start over" {
  set_time_limit(240s)
  tab = rained_off_surprise()
  friend = friend_of(tab)
  wait(5s)
  expect outcome(tab) == ["Here comes the rain!"] and scene(friend) == scene(tab)
  expect outcome(friend) == [] and forecast(friend) == ["Rain in 5:30"]
  friend.click("Start over")
  expect count(friend) == "13 of 25 seated"
  expect scene(friend) == scene(open_tab("/#surprise-7", browser: "new"))
}

test "a link whose blankets were spoiled opens the starting ones, and says so" {
  set_time_limit(240s)
  (picnic, some(written)) = copy_from(rained_off_surprise()).cut('=') else panic("no blankets")
  (first, some(others)) = written.cut(';') else panic("it has four blankets")
  (_, some(after_x)) = first.cut(',') else panic("a blanket has several numbers")
  shape = first.cut_last(',').1 else panic("a blanket has a shape")
  start = scene(open_tab("/#surprise-7", browser: "new"))
  for number, blankets in [
    "nonsense,{after_x};{others}",
    others,
    "0,{after_x};{others}",
    "260,190,240,180,0,{if shape == "oval" { "hexagon" } else { "oval" }};{others}",
  ] {
    friend = open_tab("{picnic}={blankets}", browser: "friend {number}")
    expect title(friend) == ["Surprise picnic no. 7"] and scene(friend) == start
    expect friend.texts(role(:alert)) == ["The blankets in that link couldn't be used."]
  }

  // It was just the shape that spoiled the last of them.
  sound = open_tab("{picnic}=260,190,240,180,0,{shape};{others}", browser: "friend")
  expect sound.count(role(:alert)) == 0 and scene(sound) != start
}

test "the largest tangle adds at most 600 characters, and seats everyone in the same place" {
  set_time_limit(240s)
  tab = open_tab(link_to(list_of(one_of_each("ABCDE") + [("ABCDE", 9)])))
  tangle(tab, [(160.0, 190.0), (450.0, 190.0), (740.0, 190.0), (290.0, 450.0), (610.0, 450.0)])
  tab.press("1")
  tab.click("Oval")
  tab.press("2")
  tab.click("Rectangle")

  address = copy_from(tab)
  expect address.starts_with(tab.address()) and address.size <= tab.address().size + 600
  expect scene(open_tab(address, browser: "friend")) == scene(tab) and scene(tab).1.size == 40
}

test "names that mean something in an address are spelled the same, with blankets or without" {
  set_time_limit(120s)
  tab = open_tab("/")
  type_in(tab, "Jo-Ann: five-a-side, R&B #1\nZoë: 50%/50%?, a=b;c~d")
  start = hems(tab)
  make_small_move(tab)

  // Links were once sent like this, with no blankets.
  old_form = "/#guests-Jo-Ann%3A%20five-a-side%2C%20R%26B%20%231%0A"
    + "Zo%C3%AB%3A%2050%25%2F50%25%3F%2C%20a%3Db%3Bc~d"

  (friend, other) = (friend_of(tab), open_tab(old_form, browser: "other"))
  expect hems(friend) == hems(tab) and hems(friend) != start and hems(other) == start
  for opened in [friend, other] {
    expect opened.texts(css(".tag")) == ["five-a-side", "R&B #1", "50%/50%?", "a=b;c~d"]
    expect opened.count(css("[data-name='Jo-Ann'], [data-name='Zoë']")) == 2
    expect opened.count(css(".guest")) == 2 and opened.count(role(:alert)) == 0
  }
}

test "a link has no blanket that's in the air, starts no clock, and can be passed on" {
  set_time_limit(120s)
  tab = open_tab("/#surprise-7")
  untouched = copy_from(tab)
  wait(5s)
  expect forecast(tab) == ["Rain in 5:30"] and kept_keys(tab) == []

  hold(tab, (260.0, 190.0), (300.0, 250.0))
  tab.press_in("Copy link", "enter")
  expect address_in(tab.copied() else "") == untouched
  tab.pointer_up()
  address = copy_from(tab)
  expect address != untouched and copy_from(open_tab(address, browser: "friend")) == address
}

test "a link carries an unfinished round's help, and doesn't take the sender's away" {
  set_time_limit(120s)
  tab = open_tab("/#surprise-7")
  agree_to_help(tab)
  friend = friend_of(tab)
  tab.visit(copy_from(tab))
  expect hems(friend) == hems(tab)
  expect is_helped(tab) and is_helped(friend)

  // The friend has only looked at it, and can still begin afresh.
  friend.click("Start over")
  friend.reload()
  expect not is_helped(friend) and kept_keys(friend) == []
}

fn won_by_help_alone() -> BrowserTab {
  tab = open_tab("/#surprise-7")
  win_by_help_alone(tab)
  tab
}

test "a helped win earns one star through its link, and through that link's link" {
  set_time_limit(120s)
  sender = won_by_help_alone()
  (won, address) = (hems(sender), copy_from(sender))
  sender.visit(address)
  friend = open_tab(address, browser: "friend")
  for tab in [sender, friend, open_tab(copy_from(friend), browser: "third")] {
    wait(2s)
    tab.reload()
    expect hems(tab) == won and forecast(tab) == ["Rain in 5:30"] and kept_keys(tab) == []
    expect is_helped(tab)
    tab.click("Start the picnic")
    expect stars(tab) == "1 of 3 stars" and copy_from(tab) == address
  }

  friend.click("Play again")
  expect not is_helped(friend) and not is_helped(open_tab(copy_from(friend), browser: "fourth"))
}

test "a link's help reaches an unfinished round only with the link's blankets" {
  set_time_limit(120s)
  address = copy_from(won_by_help_alone())
  tab = open_tab("/#surprise-7", browser: "friend")
  make_small_move(tab)
  for (button, is_help_taken) in [("Keep my round", false), ("Use the link's", true)] {
    tab.visit(address)
    expect not is_helped(tab)
    tab.click(button)
    expect is_helped(tab) == is_help_taken
    tab.reload()
    expect is_helped(tab) == is_help_taken
  }
}

type Step = help | move | undo | reload | edit_list | send | start_over

test "blankets are helped from the first help until a fresh start, wherever they're taken" {
  set_time_limit(240s)
  var rng = random.new(each(0..5)), has_had_help = false
  var list = "{short_list}\nDi: Swim, Choir\nEd: Swim, Judo"
  var tab = open_tab(link_to(list))
  for lap in 0..2 {
    // Each lap has every step, and sends the blankets on more than once.
    var steps = List.filled(1, Step.send) + Step.all
    rng.shuffle(edit steps)
    for turn, step in steps {
      match step {
        :help => {
          _ = found(tab)
          if has_had_help { tab.click(lay_one) } else { agree_to_help(tab) }
          has_had_help = true
        }
        :move => make_small_move(tab)
        :undo => tab.press("ctrl+z")
        :reload => tab.reload()
        :edit_list => {
          list.add("\nGuest {lap}: Chess")
          type_in(tab, list)
        }
        :send => {
          address = copy_from(tab)
          tab.close()
          tab = open_tab(address, browser: "friend {lap} {turn}")
        }
        :start_over => {
          if tab.is_enabled("Start over") { tab.click("Start over") }
          has_had_help = false
        }
      }

      expect is_helped(tab) == has_had_help
    }
  }
}

test "Help says what a link carries" {
  tab = open_tab("/")
  tab.click("Help")
  expect tab.has_text(role(:dialog), "It carries the picnic, its guests' names and your blankets")
  expect tab.has_text(role(:dialog), "If you've had help, it carries that too")
}
