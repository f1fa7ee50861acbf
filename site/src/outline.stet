// Convex outlines, which are what convex pieces cast as shadows.
import vectors { Vec2 }

// The corners go counterclockwise.
pub type Outline { pub readonly corners: List<Vec2<F64>> }

// The smallest convex outline around some points, by Andrew's monotone chain.
pub fn Outline.around(points: [Vec2<F64>]) -> Outline {
  sorted = points.sorted_by(point => (point.x, point.y))
  Outline { corners: half_hull(sorted) + half_hull(sorted.reversed()) }
}

// Leaves out the last point, which begins the other half.
fn half_hull(points: [Vec2<F64>]) -> List<Vec2<F64>> {
  var chain = List<Vec2<F64>>()
  for point in points {
    while chain.size >= 2 and turn(chain[chain.size - 2], chain[chain.size - 1], point) <= 0.0 {
      _ = chain.pop()
    }

    chain.push(point)
  }

  _ = chain.pop()
  chain
}

// This is positive if the path through the three points turns left.
fn turn(a: Vec2<F64>, b: Vec2<F64>, c: Vec2<F64>) -> F64 { (b - a).cross(c - a) }

pub fn Outline.covers(self, point: Vec2<F64>) -> Bool {
  if @corners.size < 3 { return false }
  for i, corner in @corners {
    if turn(corner, @corners[(i + 1) % @corners.size], point) < 0.0 { return false }
  }

  true
}

// The bottom left and top right corners of a box around the outline.
pub fn Outline.bounds(self) -> (Vec2<F64>, Vec2<F64>) {
  first = @corners.first() else Vec2.zero()
  var low = first, high = first
  for corner in @corners {
    low = low.min(corner)
    high = high.max(corner)
  }

  (low, high)
}
