import ./blanket { Blanket }
import ./guest_list

// Each club's blanket is 200 wide, and has its middle this far across the lawn.
fn answer_with(list: Str, middles: [F64]) -> Answer? {
  layout = middles.map(x => Blanket(:rectangle, (x, 300.0), (200.0, 200.0)))
  Answer.of(guest_list.read(list).picnic(), Layout(layout))
}

fn words_for(middles: [F64]) -> Text? {
  answer_with("Ada: a\nBo: b\nCy, Di: c", middles).map(answer => answer.in_words())
}

expect words_for([150.0, 450.0, 750.0]) == "This picnic has a perfect layout."

expect words_for([150.0, 330.0, 750.0])
  == "Everyone can be seated. The best layout found wastes 1 patch."

expect words_for([150.0, 330.0, 510.0])
  == "Everyone can be seated. The best layout found wastes 2 patches."

expect words_for([150.0, 160.0, 750.0]) == "The best layout found seats 2 of 4."

test "a layout with a blanket that's missing, or partly off the lawn, is no answer" {
  expect words_for([150.0, 450.0]) is none and words_for([150.0, 450.0, 801.0]) is none
}

test "seating more guests is better, and then wasting fewer patches" {
  answer = answer_with("Ada: a\nBo: b\nCy: a, b, c", [150.0, 450.0, 750.0]) else panic("it's sound")
  expect answer.seated == 2 and answer.nobodys_count == 1
  expect answer.is_beaten_by(3, 9) and answer.is_beaten_by(2, 0)
  expect not answer.is_beaten_by(2, 1) and not answer.is_beaten_by(1, 0)
}
