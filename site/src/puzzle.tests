import ./rail

test "the sculptor's lamp casts the dancer, and no view of the heap does" (
  show: ShowNumber,
  act: Act,
) {
  puzzle = Puzzle(show, act)
  par = puzzle.par
  expect par.covered * 100 >= (par.covered + par.missed) * 85
  expect par.spilled * 100 <= par.covered * 20
  expect puzzle.points_from(puzzle.answer) == 100

  closest_view = act.peephole().nearest(puzzle.answer.along, puzzle.answer.height)
  expect puzzle.points_from(closest_view) < 70
  expect puzzle.points_from(rail.middle) < 20
}

test "points fall away as the lamp leaves the sculptor's spot" {
  puzzle = Puzzle(7, each(Act.all))
  inward = if puzzle.answer.along < 0 { 1 } else { -1 }
  points = [0, 10, 25, 40].map(off => {
    puzzle.points_from(Spot { ..puzzle.answer, along: puzzle.answer.along + inward * off })
  })

  expect points[0] > points[1] > points[2] > points[3]
}

test "a show has five different dancers, and the same ones each time" {
  expect Set.of(Act.all.map(act => Puzzle(7, act).dancer.name)).size == 5
  expect Puzzle(7, :gala) == Puzzle(7, :gala)
  expect Puzzle(7, :gala).heap != Puzzle(8, :gala).heap
}

test "the pieces are at many depths, all well between the lamp and the wall" {
  puzzle = Puzzle(each(1..4), each(Act.all))
  expect puzzle.heap.all(piece => piece.corners().all(corner => corner.z.abs() < 75.0))

  depths = puzzle.heap.map(piece => piece.center()).filter(at => at.y > 100.0).map(at => at.z)
  expect depths.count(z => z > 15.0) > 10 and depths.count(z => z < -15.0) > 10
}

test "the first two acts have two red cans, which line up with the sculptor's lamp" {
  puzzle = Puzzle(each(1..4), each(Act.all))
  sights = puzzle.heap.filter(piece => piece.paint is :red).map(piece => piece.center())
  expect sights.size == (if puzzle.act is :rehearsal | :matinee { 2 } else { 0 })
  [near, far] = sights else return
  light = Light.at(puzzle.answer)
  expect (light.cast(near) - light.cast(far)).length() < 0.5
  expect near.z - far.z > 60.0
}
