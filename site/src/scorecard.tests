import ./puzzle { Puzzle }

expect Act.all.size == act_count

fn perfect(show: ShowNumber, act: Act) -> Round {
  var round = Round(Puzzle(show, act))
  round.place_lamp(round.puzzle.answer)
  expect round.switch_on()
  round
}

test "an act counts once, in its turn, and only when it's lit" {
  var card = Scorecard(7)
  card.record(Round(Puzzle(7, :rehearsal)))
  card.record(perfect(7, :matinee))
  expect card.total() == 0 and card.next_act() == Act.rehearsal

  for act in Act.all {
    card.record(perfect(7, act))
    card.record(perfect(7, act))
  }

  expect card.total() == 500 and card.next_act() is none
}

test "a round from another show doesn't count, and doesn't use up the act" {
  var card = Scorecard(7)
  card.record(perfect(8, :rehearsal))
  expect card.total() == 0 and card.next_act() == Act.rehearsal

  card.record(perfect(7, :rehearsal))
  expect card.total() == 100 and card.next_act() == Act.matinee
}

test "a card takes a remembered try's chalk in place of its own, and keeps its later chalk" {
  own = [7, 8].map(piece => Try {
    spot: rail.middle,
    chalk: Chalk { holders: [piece, none, none] },
  })

  remembered = Try { spot: rail.middle, chalk: Chalk { holders: [none, 15, 16] } }
  var card = Scorecard.replay(412, own)
  expect card.merge([remembered]) == [Act.rehearsal]
  expect card.tries() == [remembered, own[1]]
  expect card.rounds[0].mark?.pairs == some([(2, 3)])
}
