import ./guest_list
import ./levels
import ./samples { mixes_of, one_of_each, typed }

fn answer_for(picnic: Picnic) -> Answer {
  var search = Search(picnic)
  while not search.is_over() { search = search.advanced() }

  search.best
}

test "each level's guests, typed in, are all seated, and perfectly but for the sixth and eighth" {
  set_time_limit(120s)
  number = each(1..=levels.count)
  level = levels.all[number - 1]
  lines = level.guests.map(guest => {
    "{guest.name}: {guest.clubs.list().map(club => level.club_names[club]).join(", ")}"
  })

  answer = answer_for(guest_list.read(lines.join("\n")).picnic())
  expect answer.seated == level.guests.size and (answer.nobodys_count == 0 or number is 6 | 8)
}

test "clubs that have the same members get the same blanket" {
  expect answer_for(guest_list.read("Ada, Bo: Chess, Choir").picnic()).is_perfect()
  expect answer_for(typed([("ABCDE", 40)])).is_perfect()

  answer = answer_for(typed([("ABD", 3), ("ABCDE", 2), ("CE", 4), ("", 1)]))
  expect answer.is_perfect() and answer.layout[0] == answer.layout[1]
}

test "a list that needs blankets to share a hem gets them from a grid" {
  set_time_limit(120s)
  expect answer_for(typed([("AB", 2), ("ABC", 2), ("AC", 2)])).is_perfect()
}

test "four clubs seat forty, however lopsided they are" {
  set_time_limit(120s)
  expect answer_for(typed(one_of_each("ABCD") + [("ABCD", 25)])).is_perfect()
  expect answer_for(typed([("A", 10), ("BD", 10), ("ABCD", 10), ("", 10)])).seated == 40
  expect answer_for(typed([("A", 1), ("", 39)])).is_perfect()
}

test "five clubs in all 31 mixes seat at least 34, and get the same answer each time" {
  set_time_limit(120s)
  picnic = typed(one_of_each("ABCDE") + [("ABCDE", 9)])
  answer = answer_for(picnic)
  expect answer.seated >= 34 and answer_for(picnic).layout == answer.layout
}

// Every draft of this is crowded, and a search that counted only easy seats got stuck at 24.
test "forty guests who are each in three of five clubs are nearly all seated" {
  set_time_limit(120s)
  triples = mixes_of("ABCDE").filter(mix => mix.size == 3)
  expect answer_for(typed(triples.map(mix => (mix, 4)))).seated >= 34
}

// From 10 to 40 guests. Three in four are in one or two clubs, and some are in none, three or four.
fn everyday(clubs: Str, seed: Int) -> Picnic {
  var rng = random.new(seed)
  typed(List.filled_by(10 + rng.below(31), _ => {
    count = rng.weighted([5.0, 40.0, 35.0, 15.0, 5.0]) else panic("there are weights")
    (rng.sample(clubs.chars.list().map(club => Text("{club}")), min(count, clubs.size)).join(""), 1)
  }))
}

test "everyday lists are all seated, with few patches that are nobody's" {
  set_time_limit(120s)
  clubs = each("ABC", "ABCD", "ABCDE")
  picnics = List.filled_by(4, seed => everyday(clubs, seed))
  answers = picnics.map(picnic => answer_for(picnic))
  expect answers.map(answer => answer.seated) == picnics.map(picnic => Int(picnic.guests.size))
  expect answers.sum(answer => answer.nobodys_count) <= [0, 4, 14][clubs.size - 3]
}
