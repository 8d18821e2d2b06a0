import ./guest_list
import ./samples { Move, Sample, is_on_the_lawn, list_of, moved, one_of_each }

fn own(list: Str) -> Choice { :own(guest_list.read(list)) }

// What the page makes of a fragment, which the browser hands it decoded.
fn opened(fragment: Str) -> Link {
  Link.read(fragment.percent_decode() else panic("it isn't encoded")) else panic("it has no picnic")
}

fn layout_in(fragment: Str) -> Layout? {
  link = opened(fragment)
  link.layout(link.choice.picnic())
}

// Links that have been sent have to go on working, so this format mustn't change.
test "a link has each blanket's place, given size, angle and shape" {
  choice = own("Ada: Chess\nBo: Choir")
  layout: Layout = [
    Blanket(:rectangle, (450.0, 320.0), (900.0, 180.0), degrees: 90.0).kept_on_lawn(),
    Blanket(:half_moon, (640.25, 320.0), (240.0, 180.5), degrees: -8.0),
  ]

  fragment = "guests-Ada%3A%20Chess%0ABo%3A%20Choir"
    + "::blankets=450,320,900,180,90,rectangle;640.25,320,240,180.5,-8,half_moon"

  expect layout[0].width < 640.0
  expect fragment_for(choice, layout, false) == fragment and layout_in(fragment) == layout

  helped = fragment.replace("=", "=helped;")
  expect fragment_for(choice, layout, true) == helped and layout_in(helped) == layout
  expect opened(helped).is_helped and not opened(fragment).is_helped
}

test "any layout that can be played comes back exactly, in at most 600 characters" (
  samples: [Sample; 5],
  moves: List<Move>,
  is_helped: Bool,
) {
  choice = own(list_of(one_of_each("ABCDE")))
  var blankets = samples.map(sample => sample.loose().kept_on_lawn())
  for turn, move in moves {
    blankets[turn % 5] = moved(blankets[turn % 5], move)
    fragment = fragment_for(choice, Layout(blankets), is_helped)
    expect layout_in(fragment) == Layout(blankets) and opened(fragment).is_helped == is_helped
    expect fragment.size - choice.fragment().percent_encode().size <= 600
  }
}

// A place or a size is from 6 to 1540, so it has at most 17 digits and a point. An angle can be
// tiny.
test "even the longest numbers fit in 600 characters" {
  (long, tiny) = (234.56789012345678, -0.0000012345678901234567)
  expect "{long}".size == 18 and "{tiny}".size == 25

  choice = own("Ada: A, B, C, D, E")
  layout = Layout(List.filled(5, Blanket(:rectangle, (long, long), (long, long), degrees: tiny)))
  fragment = fragment_for(choice, layout, each(false, true))
  expect layout_in(fragment) == layout
  expect fragment.size - choice.fragment().percent_encode().size <= 600
}

test "a surprise's perfect layout comes back exactly, and a level takes no blankets" {
  for choice in [Choice.surprise(7), :level(1)] {
    layout = choice.picnic().perfect_layout else panic("it has a perfect layout")
    expect layout_in(fragment_for(choice, layout, false))
      == if choice is :level(_) { none } else { layout }
  }
}

test "no guest list is mistaken for blankets, with them or without" {
  for list in [
    "Jo-Ann: five-a-side, R&B #1\nZoë: 50%/50%?, a=b;c~d",
    "Ada: Chess\nGran:",
    "Ada:blankets=1,2,3,4,oval",
    "Ada:blankets=\nblankets=:\n",
    "helped;: helped;",
  ] {
    (choice, start) = (own(list), own(list).picnic().start)
    expect Link.read(choice.fragment()) == Link { choice, blankets: none }
    expect opened(fragment_for(choice, start, false)).choice == choice
    expect layout_in(fragment_for(choice, start, false)) == start
  }
}

test "blankets that are damaged, or that couldn't have been laid, are refused" {
  fragment = "guests-Ada:A,B::blankets=260,320,240,180,0,rectangle;640,320,250,190,30,oval"
  expect layout_in(fragment) is not none
  for (sound, damaged) in [
    ("260", "nonsense"),
    ("260", ""),
    ("260", "NaN"),
    ("260", "1e308"),
    ("260", "119.9"),
    ("260", "260,260"),
    ("240", "79"),
    ("240", "-240"),
    ("240", "1e308"),
    (",30,", ",1e308,"),
    ("oval", "star"),
    ("oval", "oval;"),
    ("oval", "oval;450,320,240,180,0,oval"),
    ("oval", "oval" + ";450,320,240,180,0,oval".repeat(9)),
    ("260,320,240,180,0,rectangle;", ""),
  ] {
    expect fragment.contains(sound) and layout_in(fragment.replace(sound, damaged)) is none
  }

  for size in "guests-Ada:A,B::blankets=".size..fragment.size {
    expect layout_in(fragment.first_bytes(size)) is none
  }
}

test "whatever numbers a link has, a blanket that it gives has them, and is wholly on the lawn" (
  sample: Sample,
  field: u8,
  number: F64,
) {
  for blanket in [sample.loose(), sample.loose().kept_on_lawn()] {
    (width, height) = blanket.given_size()
    var numbers: List<F64> = [blanket.center.x, blanket.center.y, width, height, blanket.degrees]
    if field % 8 < 5 { numbers[field % 8] = number }

    written = numbers.map(it => "{it}").join(",")
    layout = layout_in("guests-Ada:A::blankets={written},{sample.shape.name}") else continue
    (center, size) = (layout[0].center, layout[0].given_size())
    expect numbers == [center.x, center.y, size.0, size.1, layout[0].degrees]
    expect is_on_the_lawn(layout[0])
  }
}

test "however much is cut from a helped link's end, it opens no blankets unhelped" {
  for choice in [Choice.surprise(7), own("Ada: Chess")] {
    picnic = choice.picnic()
    fragment = fragment_for(choice, picnic.perfect_layout else picnic.start, true)
    expect opened(fragment).opening(picnic)?.round.is_helped == true
    for size in 0..fragment.size {
      link = Link.read(fragment.first_bytes(size).percent_decode() else continue) else continue
      expect link.opening(link.choice.picnic()) is none
    }
  }
}
