import ./rail
import ./ray_model { Tracer }

test "the sculptor's lamp casts the dancer, and no view of the heap does" (
  show: ShowNumber,
  act: Act,
) {
  puzzle = Puzzle(show, act)
  par = puzzle.par
  expect par.covered * 100 >= (par.covered + par.missed) * 85
  expect par.spilled * 100 <= par.covered * 20
  expect puzzle.points_from(puzzle.answer) == 100

  closest_view = act.peephole().nearest(puzzle.answer.along, puzzle.answer.height)
  expect puzzle.points_from(closest_view) < 70
  expect puzzle.points_from(rail.middle) < 20
}

// A lamp that's this many centimeters from the sculptor's spot earns less than this. These are
// round numbers just above the most that a search of all the shows turned up.
table too_many_points(distance: Int) -> Int {
  0..=39   => 101
  40..=79  => 80
  80..=119 => 60
  else     => 35
}

fn expect_no_second_dancer(puzzle: Puzzle, spot: Spot) {
  points = puzzle.points_from(spot)
  miss = F64(spot.along - puzzle.answer.along).hypot(F64(spot.height - puzzle.answer.height))
  expect points < too_many_points(miss.to_int_clamped(0, 1000))
  if puzzle.act.peephole().has(spot) { expect points < 70 }
  if spot.along * puzzle.answer.along <= 0 { expect points < 20 }
}

test "no other spot casts the dancer, however near or far, high or low" (
  show: ShowNumber,
  act: Act,
  anywhere: Spot,
) {
  puzzle = Puzzle(show, act)
  Spot { along, height } = puzzle.answer
  for (right, up) in [(40, 0), (-40, 0), (0, 40), (0, -40), (0, 80), (0, -80)] {
    expect_no_second_dancer(puzzle, Spot.nearest(along + right, height + up))
  }

  expect_no_second_dancer(puzzle, Spot { along: -along, height })
  expect_no_second_dancer(puzzle, anywhere)
}

// The dancer holds together for some 20 cm around a spot, so a second one can't hide between these.
fn expect_one_direction(puzzle: Puzzle) {
  for along in -200..=200 by 10 {
    for height in 40..=170 by 10 { expect_no_second_dancer(puzzle, Spot.nearest(along, height)) }
  }
}

test "over the whole rail, each pose appears from just one direction" {
  set_time_limit(120s)
  pose = each(poses)
  act = each(Act.rehearsal, Act.encore)
  var show: ShowNumber = 1
  while pose_for(show, act).name != pose.name { show += 1 }
  expect_one_direction(Puzzle(show, act))
}

test "so do the heaps that the search found to be the most forgiving" {
  set_time_limit(120s)
  (show, act) = each(
    (79_740, Act.gala),
    (90_509, Act.rehearsal),
    (50_001, Act.encore),
    (53_667, Act.gala),
    (52_312, Act.rehearsal),
  )
  expect_one_direction(Puzzle(show, act))
}

// Near misses are where a score could be nudged, so the lamp is tried there as well.
test "a score counts the cells that rays find, in any heap and from any spot" (
  show: ShowNumber,
  act: Act,
  anywhere: Spot,
) {
  set_time_limit(120s)
  puzzle = Puzzle(show, act)
  tracer = Tracer(puzzle.heap)
  for spot in [anywhere, Spot.nearest(puzzle.answer.along + 2, puzzle.answer.height - 1)] {
    shadow = puzzle.shadow_from(spot)
    for cell in show % 3..cells.cell_count by 3 {
      place = cells.center_of(cell)
      expect puzzle.poster.is_dark[cell] == puzzle.dancer.strokes.any(it => it.covers(place))

      // A ray that only grazes a piece could be rounded either way.
      is_shaded = tracer.is_shaded(spot, place, 0.000_001) else continue
      expect shadow.is_dark[cell] == is_shaded
    }
  }
}

test "points fall away as the lamp leaves the sculptor's spot" {
  puzzle = Puzzle(7, each(Act.all))
  inward = if puzzle.answer.along < 0 { 1 } else { -1 }
  points = [0, 10, 25, 40].map(off => {
    puzzle.points_from(Spot { ..puzzle.answer, along: puzzle.answer.along + inward * off })
  })

  expect points[0] > points[1] > points[2] > points[3]
}

test "a show has five different dancers, and the same ones each time" {
  expect Set.of(Act.all.map(act => Puzzle(7, act).dancer.name)).size == 5
  expect Puzzle(7, :gala) == Puzzle(7, :gala)
  expect Puzzle(7, :gala).heap != Puzzle(8, :gala).heap
}

test "the pieces are at many depths, all well between the lamp and the wall" {
  puzzle = Puzzle(each(1..4), each(Act.all))
  expect puzzle.heap.all(piece => piece.corners().all(corner => corner.z.abs() < 75.0))

  depths = puzzle.heap.map(piece => piece.center()).filter(at => at.y > 100.0).map(at => at.z)
  expect depths.count(z => z > 15.0) > 10 and depths.count(z => z < -15.0) > 10
}

test "the first two acts have two red cans, which line up with the sculptor's lamp" {
  puzzle = Puzzle(each(1..4), each(Act.all))
  sights = puzzle.heap.filter(piece => piece.paint is :red).map(piece => piece.center())
  expect sights.size == (if puzzle.act is :rehearsal | :matinee { 2 } else { 0 })
  [near, far] = sights else return
  light = Light.at(puzzle.answer)
  expect (light.cast(near) - light.cast(far)).length() < 0.5
  expect near.z - far.z > 60.0
}
