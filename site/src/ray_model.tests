// A slow model that uses no outlines, and none of the code that casts shadows. It clips a line by
// each face of a piece.
import vectors { Vec2, vec3 }
import ./pieces { Piece, Point, normal_of }
import ./rail { Spot }

pub fn blocks(piece: Piece, lamp: Point, on_wall: Point) -> Bool {
  var enters = 0.0, leaves = 1.0
  for face in piece.faces() {
    normal = normal_of(face)
    outside_by = normal.dot(lamp - face[0])
    rate = normal.dot(on_wall - lamp)
    if rate < 0.0 {
      enters = max(enters, -outside_by / rate)
    } else if rate > 0.0 {
      leaves = min(leaves, -outside_by / rate)
    } else if outside_by > 0.0 {
      return false
    }
  }

  enters <= leaves
}

pub fn lamp_at(spot: Spot) -> Point { vec3(F64(spot.along), F64(spot.height), 200.0) }

// Where a lamp throws a place on the poster. That stands 200 cm from the rail with its center
// 130 cm up, and the wall is 160 cm behind it.
pub fn wall_point(spot: Spot, place: Vec2<F64>) -> Point {
  lamp_at(spot) + (vec3(place.x, 130.0 + place.y, 0.0) - lamp_at(spot)) * 1.8
}

// Each piece has a ball around it, so that a ray need only be clipped by the few that it passes.
data Ball { center: Point, radius: F64, piece: Piece }

pub type Tracer { balls: List<Ball> }

pub fn Tracer.new(heap: [Piece]) -> Tracer {
  Tracer {
    balls: heap.map(piece => {
      center = piece.center()
      radius = piece.corners().map(corner => (corner - center).length()).max() else 0.0
      Ball { center, radius, piece }
    }),
  }
}

fn Ball.is_near(self, from: Point, direction: Point, margin: F64) -> Bool {
  (@center - from).cross(direction).length() <= @radius + margin
}

// How many pieces are between two points.
pub fn Tracer.hits(self, from: Point, to: Point) -> Int {
  direction = (to - from).normalize_or_zero()
  @balls.count(ball => ball.is_near(from, direction, 0.0) and blocks(ball.piece, from, to))
}

// Whether the line between two points goes nowhere near a piece.
pub fn Tracer.is_clear(self, from: Point, to: Point) -> Bool {
  direction = (to - from).normalize_or_zero()
  not @balls.any(ball => ball.is_near(from, direction, 2.0))
}
