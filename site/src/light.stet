// Casts shadows from a point of light onto the wall.
//
// A shadow slides along the wall as the lamp moves, so it's measured in a frame that slides with
// it. The frame is the shadow that the poster would cast if it stood upright in the middle of the
// heap. So it's always the same size, and only a shadow's shape counts.
import vectors { Vec2, vec2, vec3 }
import ./cells { Grid }
import ./outline { Outline }
import ./pieces { Piece, Point }
import ./rail { Spot }

pub const heap_center: Point = vec3(0.0, 130.0, 0.0)
pub const rail_z = 200.0
pub const wall_z = -160.0

pub data Light { source: Point }

pub fn position_of(spot: Spot) -> Point { vec3(F64(spot.along), F64(spot.height), rail_z) }

pub fn Light.at(spot: Spot) -> Light { Light { source: position_of(spot) } }

// Where the ray through `point` reaches the depth `z`.
fn Light.follow(self, point: Point, z: F64) -> Point {
  @source.mix(point, (@source.z - z) / (@source.z - point.z))
}

// Where on the poster a point's shadow falls.
pub fn Light.cast(self, point: Point) -> Vec2<F64> {
  (@follow(point, heap_center.z) - heap_center).xy()
}

// The point at the depth `z` on the ray through a place on the poster.
pub fn Light.ray_point(self, place: Vec2<F64>, z: F64) -> Point {
  @follow(heap_center + vec3(place.x, place.y, 0.0), z)
}

pub fn Light.shadow_of(self, piece: Piece) -> Outline {
  Outline.around(piece.corners().map(corner => @cast(corner)))
}

spec fn darkens(shadow: Outline, cell: Int) -> Bool {
  (low, high) = shadow.bounds()
  cells.is_in_box(cell, low, high) and shadow.covers(cells.center_of(cell))
}

pub fn Light.shadow_cells(self, heap: [Piece]) -> Grid {
  // Every piece counts toward the score, and nothing else darkens a cell.
  claim every cell in 0..cells.cell_count {
    result.is_dark[cell] == (any piece in heap { darkens(@shadow_of(piece), cell) })
  }

  var grid = Grid()
  for piece in heap {
    shadow = @shadow_of(piece)
    (low, high) = shadow.bounds()
    grid.darken(low, high, place => shadow.covers(place))
  }

  grid
}

// Whether both shadows cover some one cell of the poster's grid.
pub fn Light.lines_up(self, one: Piece, other: Piece) -> Bool {
  claim result == (any cell in 0..cells.cell_count {
    darkens(@shadow_of(one), cell) and darkens(@shadow_of(other), cell)
  })

  (first, second) = (@shadow_cells([one]), @shadow_cells([other]))
  for cell in 0..cells.cell_count {
    if first.is_dark[cell] and second.is_dark[cell] { return true }
  }

  false
}
