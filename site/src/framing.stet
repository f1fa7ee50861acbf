// Chooses what the stage shows: the heap from close up, or the whole studio once the lamp is lit.
import vectors { Vec2, vec2, vec3 }
import ./camera { Camera, Shot }
import ./cells { poster_height, poster_width }
import ./light { Light, position_of, wall_z }
import ./pieces { Point }
import ./rail { Spot }
import ./round { Round }

// The pool of light on the wall, in the poster's coordinates. It reaches every cell that's scored.
pub const pool_radius = 79.0

// A stage that's narrower than this leaves the lamp out of frame, so that the dancer isn't tiny.
const small_width = 560.0

// How many pixels there are, at least, between the dancer and the buttons above her.
const clearance = 2.0

// `pulled_back` goes from 0 for the close-up to 1 for the whole studio. There, the dancer keeps out
// of the stage's top `headroom` pixels.
pub fn shot_for(round: Round, pulled_back: F64, size: Vec2<F64>, headroom: F64 = 0.0) -> Shot {
  // On a stage of any size, the close-up is taken from the player's own viewpoint.
  claim if pulled_back == 0.0 {
    result.viewpoint == vec3(F64(round.eye.along), F64(round.eye.height), light.rail_z)
      and result.distance == 1.0
  }

  // No frame of the way back is taken from the winning direction. The viewpoint has to stay over
  // the rail for that, since one nearer the heap would see further round. The slack is for
  // rounding.
  claim if 0.0 <= pulled_back <= 1.0 {
    (result.viewpoint.x - F64(round.puzzle.answer.along)).abs() >= 39.999
      and (result.viewpoint.z - light.rail_z).abs() <= 0.001
  }

  close_up = Shot.close_up(position_of(round.eye))
  if pulled_back == 0.0 { return close_up }
  wide = wide_shot(round, round.lamp else rail.middle, size, headroom + clearance)
  proof stays_within(
    close_up.viewpoint,
    wide.viewpoint,
    pulled_back,
    round.puzzle.act.peephole().half_width,
    round.puzzle.answer.along,
  )
  Shot {
    viewpoint: close_up.viewpoint.mix(wide.viewpoint, pulled_back),
    distance: close_up.distance + (wide.distance - close_up.distance) * pulled_back,
    focus: close_up.focus.mix(wide.focus, pulled_back),
    span: close_up.span.mix(wide.span, pulled_back),
  }
}

// The camera that the heap is studied through.
pub fn close_up_camera(round: Round, size: Vec2<F64>) -> Camera {
  Camera(shot_for(round, 0.0, size), size)
}

// What's between two views through a peephole is as far from the answer as the peephole is.
proof fn stays_within(from: Point, to: Point, fraction: F64, reach: Int, answer: rail.Along) {
  require 0 <= reach <= 100, from.x.abs() <= F64(reach), to.x.abs() <= F64(reach)
  require answer.abs() >= reach + 40
  claim if 0.0 <= fraction <= 1.0 { (from.mix(to, fraction).x - F64(answer)).abs() >= 39.999 }
}

// The camera keeps to the peephole, on the side away from the lamp, where the heap hides the least
// of its shadow. It leaves room for the answer too, so that it's nearly still during the glide.
fn wide_shot(round: Round, lamp: Spot, size: Vec2<F64>, headroom: F64) -> Shot {
  claim result.viewpoint.x.abs() <= F64(round.puzzle.act.peephole().half_width)
  claim result.viewpoint.z == light.rail_z

  peephole = round.puzzle.act.peephole()
  along = -F64(peephole.half_width) * side_of(lamp)
  viewpoint = vec3(along, F64(rail.middle.height + peephole.half_height), light.rail_z)
  spots = [lamp, round.puzzle.answer]
  scenery = heap_bounds + spots.flat_map(pool_bounds)
  lamps = if size.x < small_width { List<Point>() } else { spots.flat_map(lamp_bounds) }
  lowered(fitted_to(viewpoint, scenery + lamps), round.puzzle.answer, size, headroom)
}

// This eases from -1 for a lamp on the left to 1 for a lamp on the right.
fn side_of(lamp: Spot) -> F64 {
  claim result.abs() <= 1.0

  // tanh keeps to these limits by itself, but the prover doesn't know that.
  (F64(lamp.along) / 50.0).tanh().max_ignoring_nan(-1.0).min_ignoring_nan(1.0)
}

const heap_bounds: List<Point> = [vec3(-85.0, -10.0, 0.0), vec3(85.0, -10.0, 0.0)]

fn pool_bounds(lamp: Spot) -> List<Point> {
  edges = [vec2(-1.0, 0.0), vec2(1.0, 0.0), vec2(0.0, 1.0)]
  edges.map(edge => Light.at(lamp).ray_point(edge * pool_radius, wall_z))
}

fn lamp_bounds(lamp: Spot) -> List<Point> {
  source = position_of(lamp)
  [source + vec3(-42.0, 20.0, 0.0), vec3(source.x + 42.0, 0.0, source.z)]
}

fn fitted_to(viewpoint: Point, points: [Point]) -> Shot {
  claim identical(result.viewpoint, viewpoint)

  // In this shot a pixel is a centimeter, and the heap's center is at half a pixel each way.
  unit = Shot { viewpoint, distance: 3.6, focus: vec2(0.0, 0.0), span: vec2(1.0, 1.0) }
  camera = Camera(unit, unit.span)
  var low = vec2(0.0, 0.0), high = vec2(0.0, 0.0)
  for point in points {
    low = low.min(camera.project(point))
    high = high.max(camera.project(point))
  }

  Shot { ..unit, focus: low.mix(high, 0.5).times(vec2(1.0, -1.0)), span: (high - low) * 1.03 }
}

// Moves the picture down, only as far as it takes to keep the dancer out of the headroom. It
// shrinks if it would otherwise run off the bottom of the stage.
fn lowered(shot: Shot, answer: Spot, size: Vec2<F64>, headroom: F64) -> Shot {
  claim identical(result.viewpoint, shot.viewpoint)

  // In this camera a pixel is a centimeter, counted from the top of what has to fit.
  camera = Camera(shot, shot.span)
  (left, right) =
    (vec2(-poster_width, poster_height) / 2.0, vec2(poster_width, poster_height) / 2.0)
  above_her = min(
    camera.project(Light.at(answer).ray_point(left, wall_z)).y,
    camera.project(Light.at(answer).ray_point(right, wall_z)).y,
  )

  height = max(shot.span.y, (shot.span.y - above_her) * size.y / (size.y - headroom))
  scale = min(size.x / shot.span.x, size.y / height)
  her_top = size.y / 2.0 + (above_her - shot.span.y / 2.0) * scale
  drop = max(0.0, headroom - her_top) / scale
  Shot { ..shot, focus: shot.focus + vec2(0.0, drop), span: vec2(shot.span.x, height) }
}
