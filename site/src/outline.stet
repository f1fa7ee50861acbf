// Convex outlines, which are what convex pieces cast as shadows.
import vectors { Vec2 }

// The corners go counterclockwise.
pub type Outline { pub readonly corners: List<Vec2<F64>> }

// The smallest convex outline around some points, by Andrew's monotone chain.
pub fn Outline.around(points: [Vec2<F64>]) -> Outline {
  sorted = points.sorted_by(point => (point.x, point.y))
  Outline { corners: half_hull(sorted) + half_hull(sorted.reversed()) }
}

// Leaves out the last point, which begins the other half.
fn half_hull(points: [Vec2<F64>]) -> List<Vec2<F64>> {
  var chain = List<Vec2<F64>>()
  for point in points {
    while chain.size >= 2 and turn(chain[chain.size - 2], chain[chain.size - 1], point) <= 0.0 {
      _ = chain.pop()
    }

    chain.push(point)
  }

  _ = chain.pop()
  chain
}

// This is positive if the path through the three points turns left.
fn turn(a: Vec2<F64>, b: Vec2<F64>, c: Vec2<F64>) -> F64 { (b - a).cross(c - a) }

pub fn Outline.covers(self, point: Vec2<F64>) -> Bool {
  if @corners.size < 3 { return false }
  for i, corner in @corners {
    if turn(corner, @corners[(i + 1) % @corners.size], point) < 0.0 { return false }
  }

  true
}

// This is 0 for a point that the outline covers.
pub fn Outline.distance_to(self, point: Vec2<F64>) -> F64 {
  if @covers(point) { 0.0 } else { (@nearest_on_edge(point) - point).length() }
}

pub fn Outline.nearest_on_edge(self, point: Vec2<F64>) -> Vec2<F64> {
  on_sides = List.filled_by(@corners.size, i => {
    (from, to) = (@corners[i], @corners[(i + 1) % @corners.size])
    from.mix(to, ((point - from).dot(to - from) / (to - from).length_squared()).clamp(0.0, 1.0))
  })

  on_sides.min_by(place => (place - point).length()) else panic("a piece has an outline")
}

// The bottom left and top right corners of a box around the outline.
pub fn Outline.bounds(self) -> (Vec2<F64>, Vec2<F64>) {
  first = @corners.first() else Vec2.zero()
  var low = first, high = first
  for corner in @corners {
    low = low.min(corner)
    high = high.max(corner)
  }

  (low, high)
}
