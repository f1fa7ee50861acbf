test "a lamp that hasn't been placed can't be switched on" {
  var round = Round(Puzzle(7, :rehearsal))
  expect not round.switch_on() and round.mark is none
}

test "the mark is for the first lighting, wherever the lamp goes afterward" {
  var round = Round(Puzzle(7, :rehearsal))
  answer = round.puzzle.answer
  guess = Spot { ..answer, along: answer.along + 20 }
  round.place_lamp(guess)
  expect round.switch_on()
  expect 0 < round.points() < 100 and round.points() == round.puzzle.points_from(guess)

  round.place_lamp(answer)
  expect not round.switch_on()
  expect round.mark?.spot == guess and round.points() < 100
}

test "turning the heap toward the answer stops at the edge of the peephole" {
  var round = Round(Puzzle(7, :encore))
  round.look_from(round.puzzle.answer.along, 170)
  expect round.eye.along.abs() == 40 and round.eye.height == 125
}

test "chalk costs nothing, and is fixed once the lamp is on" {
  hunch = Chalk { holders: [3, none, 50] }
  var round = Round(Puzzle(412, :rehearsal))
  round.set_chalk(hunch)
  round.set_chalk(Chalk { holders: [3, 9999, 50] })
  round.place_lamp(Spot { along: 110, height: 116 })
  expect round.switch_on() and round.points() == 77

  round.set_chalk(no_chalk)
  expect round.chalk == hunch
}
