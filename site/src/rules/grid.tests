import random
import ./answer { Answer }
import ./picnic { Picnic }
import ./samples { mixes_of, typed }

fn layouts_for(picnic: Picnic) -> List<Layout> {
  layouts(picnic.club_names.size, picnic.guests.map(guest => guest.clubs))
}

fn answer(picnic: Picnic, layout: Layout) -> Answer {
  Answer.of(picnic, layout) else panic("a blanket is off the lawn, or too small")
}

// The other guests keep the party's cell from spreading.
test "a party of any size is seated, whichever mix it's in" {
  set_time_limit(120s)
  mix = each(mixes_of("ABCD"))
  for size in 1..=max_guests {
    others = [(Text("ABCD"), 1), ("A", 1), ("B", 1), ("C", 1), ("D", 1)]
    picnic = typed(others[..min(others.size, max_guests - size)] + [(mix, size)]) catch _ {
      expect mix == "" and size == max_guests  // A list needs a club.
      continue
    }

    expect answer(picnic, layouts_for(picnic)[0]).seated == picnic.guests.size
  }
}

test "everyone is seated, however up to forty guests are shared out" (seed: u16) {
  set_time_limit(120s)
  var rng = random.new(seed)
  mixes = mixes_of(["ABCD", "ABCD", "ABC", "AB", "A"][rng.below(5)])
  var parties: List<(Text, Int)> = [(mixes[1 + rng.below(mixes.size - 1)], 1)]
  var left = max_guests - 1
  largest = 1 + rng.below(20)
  while left > 0 {
    size = min(left, 1 + rng.below(largest))
    parties.push((mixes[rng.below(mixes.size)], size))
    left -= size
  }

  picnic = typed(parties)
  expect answer(picnic, layouts_for(picnic)[rng.below(24)]).seated == max_guests
}

test "the tallest grid is on the lawn" {
  picnic = typed([("ABCD", 6), ("A", 11), ("B", 11), ("C", 11)])
  for layout in layouts_for(picnic) { expect answer(picnic, layout).seated == 39 }
}

test "blankets share hems exactly, as when one club is just the members of two others" {
  picnic = typed([("AB", 2), ("ABC", 2), ("AC", 2)])
  expect layouts_for(picnic).any(layout => answer(picnic, layout).is_perfect())
}
