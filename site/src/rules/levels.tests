test "each level has a perfect layout that a player could lay out" {
  for picnic in all {
    layout = picnic.perfect_layout else panic("{picnic.title} has no perfect layout")
    flaws = picnic.survey(layout).patches.filter(patch => patch.verdict != :roomy)
    expect flaws.map(it => "{picnic.title}: {picnic.describe(it.clubs)} is {it.verdict.name}") == []
    for blanket in layout { expect blanket.kept_on_lawn() == blanket }
  }
}

test "each level starts with its blankets apart, and with someone waiting" {
  for picnic in all {
    survey = picnic.survey(picnic.start)
    expect survey.regions.size == 1 + picnic.club_names.size
    expect not survey.is_everyone_seated()
    for blanket in picnic.start { expect blanket.kept_on_lawn() == blanket }
  }
}

test "a set of clubs is put into words" {
  picnic = first_overlap()
  expect picnic.describe(Party(1, [2, 0]).clubs) == "Chess + Swimmers"
  expect picnic.describe(Party(1, [1]).clubs) == "Choir only"
  expect picnic.describe(Party(1, []).clubs) == "No club"
}

expect all.size == count
