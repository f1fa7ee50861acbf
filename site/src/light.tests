import ./cells
import ./ray_model { blocks }

test "a point halfway to the lamp is thrown away from it, at twice the size" {
  light = Light.at(Spot { along: 40, height: 100 })
  expect light.cast(vec3(10.0, 130.0, 100.0)) == vec2(-20.0, 30.0)
  expect light.ray_point(vec2(-20.0, 30.0), 100.0) == vec3(10.0, 130.0, 100.0)
  expect light.ray_point(vec2(0.0, 0.0), wall_z) == vec3(-32.0, 154.0, -160.0)
}

type Offset = Int where -45 <= it <= 45

fn expect_cells_match_rays(spot: Spot, x: Offset, y: Offset, z: Offset) {
  from = heap_center + vec3(3.17, -8.31, 1.73)
  to = heap_center + vec3(F64(x) + 0.37, F64(y) + 0.11, F64(z) + 0.59)
  heap = [
    Piece.round(:can, :tin, from, to, (3.1, 6.3)),
    Piece.board(
      :oak,
      vec3(-20.3, 110.1, 30.0),
      vec3(14.7, 110.1, -25.0),
      vec3(0.0, 1.0, 0.0),
      (4.0, 7.0),
    ),
  ]
  light = Light.at(spot)
  for cell, is_dark in light.shadow_cells(heap).is_dark {
    on_wall = light.ray_point(cells.center_of(cell), wall_z)

    // A ray that runs exactly along an edge can be rounded either way.
    margin = if is_dark { 1e-9 } else { -1e-9 }
    expect is_dark == heap.any(piece => blocks(piece, light.source, on_wall, margin: margin))
  }
}

test "a cell is dark just when a piece is between it and the lamp" (
  spot: Spot,
  x: Offset,
  y: Offset,
  z: Offset,
) {
  expect_cells_match_rays(spot, x, y, z)
}

test "so it is from a spot where one cell's ray touches an edge of the board" {
  expect_cells_match_rays(Spot { along: 29, height: 169 }, 0, 0, 0)
}
