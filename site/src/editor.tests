import random { Rng }
import test_tabs { BrowserTab, css, open_tab, role, wait }
import ./helpers {
  chess_after_small_move, chess_raised, chess_start, choir_start, corners, drag, forecast, found,
  is_chess_at, is_choir_at, lies_at, link_to, make_small_move, outcome, perfect, press, short_list,
  stars, title, type_in, usual_blanket, verdicts, with_blankets,
}

with test_tabs

// These names have characters that mean something in an address.
const friends = "Jo-Ann, Zoë: R&B #1, 100% vegan\nLi: r&b #1\nMo: 100% Vegan\nGran:"

const use_lawns_list = "Use the list that's on the lawn"
const bring_back = "Bring back an earlier list"
const use_others = "Use the other list's blankets"

test "a typed list becomes a picnic that can be won, and earns no level's stars" {
  tab = open_tab("/")
  type_in(tab, friends)
  expect title(tab) == ["Your own picnic"] and tab.texts(css(".tag")) == ["R&B #1", "100% vegan"]
  expect verdicts(tab) == [
    "R&B #1 + 100% vegan: No patch",
    "R&B #1 only: Roomy",
    "100% vegan only: Roomy",
    "No club: Roomy",
  ]
  expect tab.texts(css(".ledger small")) == ["Waiting: Jo-Ann, Zoë", "Li", "Mo", "Gran"]

  tab.press("1")
  press(tab, "right", times: 27)
  expect stars(tab) == "3 of 3 stars"
  tab.click("More picnics")
  expect tab.count(css(".level")) == 8 and tab.count(css(".level .lit")) == 0
}

test "the example in README.md works as it's shown, without an exact aim" {
  tab = open_tab("/")
  type_in(tab, short_list)
  expect tab.texts(css(".count")) == ["2 of 3 seated"]
  expect verdicts(tab)[0] == "Chess + Choir: No patch"

  // Chess's right edge is at 380.
  drag(tab, choir_start, (each(350.0, 380.0, 410.0), 320.0))
  expect tab.texts(css(".count")) == ["3 of 3 seated"]
  expect outcome(tab) == ["A perfect picnic!"] and stars(tab) == "3 of 3 stars"
}

test "the list is summed up as it's typed, and a mistake holds it back" {
  tab = open_tab("/")
  tab.click("Your own clubs")
  expect tab.texts(css(".reading > *"))
    == ["9 guests", "Book club (4)", "Five-a-side (5)", "Pub quiz (3)"]
  tab.type("Guest list", "Ada: chess\nJun choir")
  expect tab.texts(css(".reading")) == ["Line 2: Put a colon between the name and the clubs."]
  expect tab.is_disabled("Lay out the blankets")
}

test "a half-typed list outlasts closing the dialog, and a reload" {
  tab = open_tab("/")
  tab.click("Your own clubs")
  tab.type("Guest list", "Ada: chess\nJu")
  tab.press("escape")
  tab.reload()
  tab.click("Your own clubs")
  expect tab.value("Guest list") == "Ada: chess\nJu"
}

test "the link opens the same picnic for a friend, and leaves their own list alone" {
  tab = open_tab("/")
  type_in(tab, friends)
  tab.click("Copy link")
  (_, fragment) = (tab.copied() else panic("nothing was copied")).cut('#')

  friend = open_tab("/#{fragment else ""}", browser: "friend")
  expect verdicts(friend) == verdicts(tab) and verdicts(friend).size == 4
  friend.click("Your own clubs")
  expect friend.value("Guest list").starts_with("Me: Book club")
  friend.click(use_lawns_list)
  expect friend.value("Guest list") == friends
}

test "your own list can be brought back after a friend's has taken its place" {
  tab = open_tab(link_to(friends))
  tab.click("Your own clubs")
  tab.type("Guest list", "Ada: chess\nJu")
  expect not tab.is_visible(bring_back)
  tab.click(use_lawns_list)
  tab.reload()
  tab.click("Your own clubs")
  expect tab.value("Guest list") == friends
  tab.click(bring_back)
  expect tab.value("Guest list") == "Ada: chess\nJu"
}

type Step = rewrite | take_a_friends | go_back_one | reload

test "only typing over a list can lose it, whatever else is pressed" {
  set_time_limit(120s)
  var rng = random.new(each(0..6))
  tab = open_tab("/")
  tab.click("Your own clubs")
  tab.type("Guest list", "Me: chess")
  var kept = Set.of<Text>(["Me: chess"])
  for turn in 0..12 {
    match Step.all[rng.below(Step.all.size)] {
      :rewrite => {
        kept.swap_remove(tab.value("Guest list"))
        tab.type("Guest list", "Half a list, number {turn}")
      }
      :take_a_friends => {
        tab.click("Close")
        tab.visit("/#guests-Friend{rng.below(3)}:choir")
        tab.click("Your own clubs")
        if tab.is_visible(use_lawns_list) { tab.click(use_lawns_list) }
      }
      :go_back_one => if tab.is_visible(bring_back) { tab.click(bring_back) }
      :reload => {
        tab.reload()
        tab.click("Your own clubs")
      }
    }

    kept.add(tab.value("Guest list"))
  }

  var found = List<Text>()
  for _ in 0..kept.size {
    found.push(tab.value("Guest list"))
    if tab.is_visible(bring_back) { tab.click(bring_back) }
  }

  expect found.sorted() == kept.keys().sorted()
}

test "adding a guest or a club keeps the blankets" {
  tab = open_tab("/")
  type_in(tab, friends)
  make_small_move(tab)
  type_in(tab, "{friends}\nAl: 100% vegan")
  expect lies_at(tab, 0, (260.0, 328.0)) and tab.texts(css(".count")) == ["4 of 6 seated"]
  expect tab.count(css(".prompt")) == 0
  type_in(tab, "{friends}\nAl: Judo")
  expect tab.count(css(".prompt")) == 0
  expect lies_at(tab, 0, (260.0, 328.0))
}

fn have_short_lists_blankets_stayed(tab: BrowserTab) -> Bool {
  is_chess_at(tab, chess_raised) and is_choir_at(tab, (640.0, 360.0))
}

test "blankets stay as a club is added, renamed and removed, but not for a link" {
  set_time_limit(120s)
  tab = open_tab(link_to(short_list))
  for (key, times) in [("1", 1), ("up", 5), ("2", 1), ("down", 5)] { press(tab, key, times: times) }

  type_in(tab, "{short_list}\nDi: Swim")
  for _ in 0..2 {
    wait(5s)
    expect have_short_lists_blankets_stayed(tab) and lies_at(tab, 2, (450.0, 450.0))
    expect forecast(tab) == ["Rain in 3:30"]
    tab.reload()
  }

  renamed = short_list.replace("Choir", "Singers")
  type_in(tab, "{renamed}\nDi: Swim")
  expect have_short_lists_blankets_stayed(tab) and lies_at(tab, 2, (450.0, 450.0))
  type_in(tab, renamed)
  expect have_short_lists_blankets_stayed(tab) and tab.texts(css(".tag")) == ["Chess", "Singers"]

  tab.visit(link_to("Eve: Chess\nFlo: Chess, Singers"))
  expect is_chess_at(tab, chess_start) and is_choir_at(tab, choir_start)
}

test "Back shows a list's own round, and an edit replaces that only if the player agrees" {
  set_time_limit(120s)
  longer = " {short_list}\nDi: Chess \n"
  tab = open_tab(link_to(short_list))
  type_in(tab, longer)
  make_small_move(tab)
  wait(5100ms)
  tab.back()
  expect is_chess_at(tab, chess_start) and forecast(tab) == ["Rain in 3:00"]
  tab.forward()
  expect is_chess_at(tab, chess_after_small_move) and forecast(tab) == ["Rain in 2:55"]

  tab.back()
  type_in(tab, longer)
  expect is_chess_at(tab, chess_after_small_move) and forecast(tab) == ["Rain in 2:55"]
  tab.click(use_others)
  tab.reload()
  expect is_chess_at(tab, chess_start) and forecast(tab) == ["Rain in 3:00"]
}

test "a list that shares no club and no guest isn't an edit, and has its own round" {
  set_time_limit(120s)
  tab = open_tab(link_to(short_list))
  for (key, times) in [("1", 1), ("up", 5)] { press(tab, key, times: times) }
  wait(10100ms)
  tab.visit(link_to("Eve: Judo"))
  type_in(tab, short_list)
  expect is_chess_at(tab, chess_raised) and forecast(tab) == ["Rain in 2:50"]
  wait(2100ms)
  expect forecast(tab) == ["Rain in 2:48"]

  tab.visit(link_to("Eve: Judo"))
  drag(tab, (450.0, 320.0), (450.0, 280.0))
  expect stars(tab) == "3 of 3 stars"
  type_in(tab, "Eve: Karate")
  expect lies_at(tab, 0, (450.0, 280.0)) and tab.texts(css(".tag")) == ["Karate"]
  type_in(tab, "Flo: Yoga")
  expect lies_at(tab, 0, (450.0, 320.0))
}

test "an edit keeps the blankets even if storage is full" {
  tab = open_tab(link_to(short_list))
  tab.click("Your own clubs")
  tab.type("Guest list", "{short_list}\nDi: Swim")
  tab.click("Close")
  tab.set_storage_full(true)
  make_small_move(tab)
  for button in ["Your own clubs", "Lay out the blankets"] { tab.click(button) }
  expect is_chess_at(tab, chess_after_small_move) and tab.count(css(".tag")) == 3
}

test "adding a guest at the top of the list keeps each club's blanket" {
  tab = open_tab("/")
  type_in(tab, friends)
  make_small_move(tab)
  type_in(tab, "Al: 100% vegan\n{friends}")
  expect tab.texts(css(".tag")) == ["100% vegan", "R&B #1"]
  expect lies_at(tab, 1, (260.0, 328.0)) and lies_at(tab, 0, (640.0, 320.0))
}

// Any guests, in any order, who between them belong to all of these clubs.
fn list_for(clubs: [Text], edit rng: Rng) -> Text {
  var lines = List<Text>()
  for theirs in [rng.sample(clubs, clubs.size)] + List.filled_by(4, _ => rng.sample(clubs, 2)) {
    spelled = theirs.map(club => if rng.below(2) == 0 { club.upper_ascii() } else { club })
    lines.push("Guest {lines.size}-{rng.below(100)}: {spelled.join(", ")}")
  }

  rng.shuffle(edit lines)
  lines.join("\n")
}

// The edge of each club's blanket, in the order of the clubs' names.
fn blankets_by_name(tab: BrowserTab) -> List<(Text, Text?)> {
  names = tab.texts(css(".tag"))
  List
    .filled_by(names.size, i => {
      (names[i].lower_ascii(), tab.attribute(css(".club-{i} > .hem"), "d"))
    })
    .sorted_by(((name, _)) => name)
}

test "however a list is rewritten, while its clubs stay the same they keep their blankets" {
  set_time_limit(120s)
  count = each(2..=5)
  var rng = random.new(count)
  clubs = rng.sample<Text>(["archers", "birders", "cooks", "divers", "editors"], count)
  tab = open_tab("/")
  type_in(tab, list_for(clubs, edit rng))
  for _ in 0..5 {
    for key in ["{1 + rng.below(count)}", "down", "e", "shift+right"] { tab.press(key) }
    before = blankets_by_name(tab)
    type_in(tab, list_for(clubs, edit rng))
    expect before.size == count and blankets_by_name(tab) == before
  }
}

test "a blanket's shape can be changed, and changed back by Undo" {
  tab = open_tab("/")
  type_in(tab, friends)
  expect tab.is_disabled("Oval")
  tab.press("1")
  tab.click("Oval")
  expect tab.attribute("Oval", "aria-pressed") == "true"
    and corners(tab, ".club-0 > .hem").size == 60
  tab.click("Undo")
  expect tab.attribute("Rectangle", "aria-pressed") == "true"
}

test "a picnic that needs no moves can be started at once" {
  tab = open_tab("/")
  type_in(tab, "Ada: chess")
  tab.click("Start the picnic")
  expect outcome(tab) == ["A perfect picnic!"]
}

const friends_link = with_blankets(link_to("Eve: Chess\nFlo: Judo, Darts"), [
  usual_blanket(:rectangle, (260.0, 400.0)),
  usual_blanket(:oval, (640.0, 190.0)),
  usual_blanket(:triangle, (450.0, 450.0)),
])

// Plays the short list, looks at a friend's picnic that shares a club with it, and goes back.
fn back_from_a_friends() -> BrowserTab {
  tab = open_tab("/")
  type_in(tab, short_list)
  drag(tab, chess_start, chess_raised)
  expect found(tab) == perfect
  tab.click("Peek")
  tab.visit(friends_link)
  for button in ["Your own clubs", "Lay out the blankets"] { tab.click(button) }
  tab
}

test "laying out a list brings back its round, and stops the clock to ask about an edit" {
  set_time_limit(120s)
  tab = back_from_a_friends()
  wait(1m)
  expect is_chess_at(tab, chess_raised) and forecast(tab) == ["Rain in 2:45"]
  expect tab.is_visible(use_others) and tab.is_focused("Keep my round")
  match each(0..4) {
    0 => tab.click("Keep my round")
    1 => tab.press("escape")
    2 => tab.reload()
    else => {
      tab.back()
      expect tab.count(role(:dialog)) == 0 and is_chess_at(tab, (260.0, 400.0))
      tab.forward()
    }
  }

  wait(5100ms)
  expect tab.count(role(:dialog)) == 0 and tab.address() == link_to(short_list)
  expect is_chess_at(tab, chess_raised) and forecast(tab) == ["Rain in 2:40"]
}

test "choosing the other list's blankets begins a new round with them" {
  set_time_limit(120s)
  tab = back_from_a_friends()
  tab.click(use_others)
  for _ in 0..2 {
    wait(5s)
    expect is_chess_at(tab, (260.0, 400.0)) and is_choir_at(tab, choir_start)
    expect forecast(tab) == ["Rain in 3:00"] and tab.count(role(:dialog)) == 0
    tab.reload()
  }
}

test "an edit to a list with no unfinished round asks nothing" {
  tab = open_tab(friends_link)
  type_in(tab, "Eve: Chess\nFlo: Judo, Darts\nGus: Chess")
  wait(5s)
  expect tab.count(role(:dialog)) == 0 and tab.count(css(".guest")) == 3
  expect is_chess_at(tab, (260.0, 400.0)) and forecast(tab) == ["Rain in 2:30"]
}

test "there's nothing to ask if an edit would bring the round's own blankets" {
  set_time_limit(120s)
  tab = open_tab(link_to(short_list))
  drag(tab, chess_start, chess_raised)
  wait(10100ms)
  for list in ["{short_list}\nDi: Chess", short_list] { type_in(tab, list) }
  wait(5s)
  expect tab.count(role(:dialog)) == 0 and forecast(tab) == ["Rain in 2:45"]
  expect is_chess_at(tab, chess_raised)
}
