import random

test "winning spots are on both sides, both high and low" {
  act = each(Act.all)
  var rng = random.new(1)
  answers = List.filled_by(100, _ => act.choose_answer(edit rng))
  expect 30 < answers.count(spot => spot.along < 0) < 70
  expect answers.any(spot => spot.height < 70) and answers.any(spot => spot.height > 140)
}
