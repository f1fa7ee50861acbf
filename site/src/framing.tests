import ./acts { Act }
import ./puzzle { Puzzle, ShowNumber }

fn round_with(act: Act, eye: Spot, lamp: Spot) -> Round {
  var round = Round(Puzzle(7, act))
  round.look_from(eye.along, eye.height)
  round.place_lamp(lamp)
  round
}

test "the camera keeps to the peephole all the way back" (act: Act, eye: Spot, lamp: Spot) {
  round = round_with(act, eye, lamp)
  size = each(vec2(900.0, 700.0), vec2(390.0, 315.0))
  for step in 0..=10 {
    viewpoint = shot_for(round, F64(step) / 10.0, size, headroom: 50.0).viewpoint
    expect viewpoint.x.abs() <= F64(act.turn) + 0.001
    expect (viewpoint.y - 105.0).abs() <= F64(act.tilt) + 0.001
  }
}

test "the wide shot has room for the lamp and the whole figure" (act: Act, lamp: Spot) {
  size = vec2(900.0, 700.0)
  shot = shot_for(round_with(act, rail.middle, lamp), 1.0, size, headroom: each(0.0, 60.0))
  camera = Camera(shot, size)
  corners = [vec2(-46.0, 52.0), vec2(46.0, 52.0), vec2(-46.0, -52.0), vec2(46.0, -52.0)]
  for point in corners.map(at => Light.at(lamp).ray_point(at, wall_z)) + [position_of(lamp)] {
    pixel = camera.project(point)
    expect 0.0 < pixel.x < 900.0 and 0.0 < pixel.y < 700.0
  }
}

test "a small stage has room for the whole figure" (act: Act, lamp: Spot) {
  size = vec2(390.0, 315.0)
  shot = shot_for(round_with(act, rail.middle, lamp), 1.0, size, headroom: each(0.0, 100.0))
  camera = Camera(shot, size)
  for corner in [vec2(-46.0, 52.0), vec2(46.0, 52.0), vec2(-46.0, -52.0), vec2(46.0, -52.0)] {
    pixel = camera.project(Light.at(lamp).ray_point(corner, wall_z))
    expect 0.0 < pixel.x < 390.0 and 0.0 < pixel.y < 315.0
  }
}

test "the dancer is below the headroom and on the stage, whatever their sizes" (
  show: ShowNumber,
  act: Act,
  sizes: (u8, u8, u8),
) {
  var round = Round(Puzzle(show, act))
  round.place_lamp(round.puzzle.answer)
  (size, headroom) =
    (vec2(150.0, 256.0) + vec2(F64(sizes.0), F64(sizes.1)) * 4.0, F64(sizes.2) / 2.0)
  camera = Camera(shot_for(round, 1.0, size, headroom: headroom), size)
  for corner in [vec2(-50.0, 54.0), vec2(50.0, 54.0), vec2(-50.0, -54.0), vec2(50.0, -54.0)] {
    pixel = camera.project(Light.at(round.puzzle.answer).ray_point(corner, wall_z))
    expect 0.0 < pixel.x < size.x and headroom < pixel.y < size.y
  }
}

test "the close-up has room for the sculpture, from any view" (
  show: ShowNumber,
  act: Act,
  eye: Spot,
) {
  var round = Round(Puzzle(show, act))
  round.look_from(eye.along, eye.height)
  size = vec2(900.0, 700.0)
  camera = Camera(shot_for(round, 0.0, size), size)
  for piece in round.puzzle.heap {
    if piece.center().y < 85.0 { continue }
    pixel = camera.project(piece.center())
    expect 0.0 < pixel.x < 900.0 and 0.0 < pixel.y < 700.0
  }
}
