import ./puzzle { Puzzle }

expect Act.all.size == act_count

fn perfect(act: Act) -> Round {
  var round = Round(Puzzle(7, act))
  round.place_lamp(round.puzzle.answer)
  expect round.switch_on()
  round
}

test "an act counts once, in its turn, and only when it's lit" {
  var card = Scorecard(7)
  card.record(Round(Puzzle(7, :rehearsal)))
  card.record(perfect(:matinee))
  expect card.total() == 0 and card.next_act() == Act.rehearsal

  for act in Act.all {
    card.record(perfect(act))
    card.record(perfect(act))
  }

  expect card.total() == 500 and card.next_act() is none
}
