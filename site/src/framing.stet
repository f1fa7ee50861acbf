// Chooses what the stage shows: the heap from close up, or the whole studio once the lamp is lit.
import vectors { Vec2, vec2, vec3 }
import ./camera { Camera, Shot }
import ./light { Light, position_of, wall_z }
import ./pieces { Point }
import ./rail { Spot }
import ./round { Round }

// The pool of light on the wall, in the poster's coordinates. It reaches every cell that's scored.
pub const pool_radius = 79.0

// `pulled_back` goes from 0 for the close-up to 1 for the whole studio.
pub fn shot_for(round: Round, pulled_back: F64) -> Shot {
  close_up = Shot.close_up(position_of(round.eye))
  if pulled_back == 0.0 { return close_up }
  wide = wide_shot(round, round.lamp else rail.middle)
  Shot {
    viewpoint: close_up.viewpoint.mix(wide.viewpoint, pulled_back),
    distance: close_up.distance + (wide.distance - close_up.distance) * pulled_back,
    focus: close_up.focus.mix(wide.focus, pulled_back),
    span: close_up.span.mix(wide.span, pulled_back),
  }
}

// The camera keeps to the peephole, on the side away from the lamp, where the heap hides the least
// of its shadow. It leaves room for the answer too, so that it's nearly still during the glide.
fn wide_shot(round: Round, lamp: Spot) -> Shot {
  peephole = round.puzzle.act.peephole()
  along = -F64(peephole.half_width) * (F64(lamp.along) / 50.0).tanh()
  viewpoint = vec3(along, F64(rail.middle.height + peephole.half_height), light.rail_z)
  fitted_to(viewpoint, extremes(lamp) + extremes(round.puzzle.answer))
}

// The lamp, the foot of its stand, and the edges of its pool.
fn extremes(lamp: Spot) -> List<Point> {
  beam = Light.at(lamp)
  edges = [vec2(-1.0, 0.0), vec2(1.0, 0.0), vec2(0.0, 1.0)]
  edges.map(edge => beam.ray_point(edge * pool_radius, wall_z)) + [
    beam.source + vec3(-42.0, 20.0, 0.0),
    Point { ..beam.source, x: beam.source.x + 42.0, y: 0.0 },
  ]
}

fn fitted_to(viewpoint: Point, points: [Point]) -> Shot {
  // In this shot a pixel is a centimeter, and the heap's center is at half a pixel each way.
  unit = Shot { viewpoint, distance: 3.6, focus: vec2(0.0, 0.0), span: vec2(1.0, 1.0) }
  camera = Camera(unit, unit.span)
  var low = vec2(0.0, 0.0), high = vec2(0.0, 0.0)
  for point in points {
    low = low.min(camera.project(point))
    high = high.max(camera.project(point))
  }

  Shot { ..unit, focus: low.mix(high, 0.5).times(vec2(1.0, -1.0)), span: (high - low) * 1.03 }
}
