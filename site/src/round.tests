test "a lamp that hasn't been placed can't be switched on" {
  var round = Round(Puzzle(7, :rehearsal))
  expect not round.switch_on() and round.mark is none
}

test "the mark is for the first lighting, wherever the lamp goes afterward" {
  var round = Round(Puzzle(7, :rehearsal))
  answer = round.puzzle.answer
  guess = Spot { ..answer, along: answer.along + 20 }
  round.place_lamp(guess)
  expect round.switch_on()
  expect 0 < round.points() < 100 and round.points() == round.puzzle.points_from(guess)

  round.place_lamp(answer)
  expect not round.switch_on()
  expect round.mark?.spot == guess and round.points() < 100
}

test "turning the heap toward the answer stops at the edge of the peephole" {
  var round = Round(Puzzle(7, :encore))
  round.look_from(round.puzzle.answer.along, 170)
  expect round.eye.along.abs() == 40 and round.eye.height == 125
}
