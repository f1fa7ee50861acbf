// A slow model that uses no outlines, and none of the code that casts shadows. It clips a line by
// each face of a piece.
import vectors { Vec2, vec2, vec3 }
import ./pieces { Piece, Point, normal_of }
import ./rail { Spot }

// With a `margin`, the piece counts as that much thicker all over.
pub fn blocks(piece: Piece, lamp: Point, on_wall: Point, margin: F64 = 0.0) -> Bool {
  var enters = 0.0, leaves = 1.0
  for face in piece.faces() {
    normal = normal_of(face)
    outside_by = normal.dot(lamp - face[0]) - margin
    rate = normal.dot(on_wall - lamp)
    if rate < 0.0 {
      enters = max(enters, -outside_by / rate)
    } else if rate > 0.0 {
      leaves = min(leaves, -outside_by / rate)
    } else if outside_by > 0.0 {
      return false
    }
  }

  enters <= leaves
}

pub fn lamp_at(spot: Spot) -> Point { vec3(F64(spot.along), F64(spot.height), 200.0) }

// Where a lamp throws a place on the poster. That stands 200 cm from the rail with its center
// 130 cm up, and the wall is 160 cm behind it.
pub fn wall_point(spot: Spot, place: Vec2<F64>) -> Point {
  lamp_at(spot) + (vec3(place.x, 130.0 + place.y, 0.0) - lamp_at(spot)) * 1.8
}

// Each piece has a ball around it, so that a ray need only be clipped by the few that it passes.
data Ball { center: Point, radius: F64, piece: Piece }

pub type Tracer { balls: List<Ball> }

pub fn Tracer.new(heap: [Piece]) -> Tracer {
  Tracer {
    balls: heap.map(piece => {
      center = piece.center()
      radius = piece.corners().map(corner => (corner - center).length()).max() else 0.0
      Ball { center, radius, piece }
    }),
  }
}

// How many pieces are between two points.
pub fn Tracer.hits(self, from: Point, to: Point, margin: F64 = 0.0) -> Int {
  direction = (to - from).normalize_or_zero()
  @balls.count(ball => {
    (ball.center - from).cross(direction).length() <= ball.radius + margin
      and blocks(ball.piece, from, to, margin: margin)
  })
}

// Whether the line between two points misses every piece, and the ink around it.
pub fn Tracer.is_clear(self, from: Point, to: Point) -> Bool { @hits(from, to, margin: 2.0) == 0 }

// Whether a place on the poster is in shadow. A pixel on a shadow's edge is part lit, so this is
// none unless the rays through the corners of a small square around it agree.
pub fn Tracer.is_shaded(self, spot: Spot, place: Vec2<F64>, margin: F64) -> Bool? {
  steps = [vec2(0.0, 0.0), vec2(1.0, 1.0), vec2(1.0, -1.0), vec2(-1.0, 1.0), vec2(-1.0, -1.0)]
  shaded = steps.count(step => @hits(lamp_at(spot), wall_point(spot, place + step * margin)) > 0)
  if 0 < shaded < steps.size { none } else { some(shaded > 0) }
}
