expect center_of(0) == vec2(-49.0, 53.0)
expect center_of(51) == vec2(-47.0, 51.0)
expect center_of(cell_count - 1) == vec2(49.0, -53.0)

test "a shape darkens just the cells whose centers it covers" (x: i8, y: i8, radius: u8) {
  center = vec2(F64(x), F64(y))
  reach = F64(radius) / 4.0
  corner = vec2(reach, reach)
  var grid = Grid()
  grid.darken(center - corner, center + corner, point => (point - center).length() <= reach)
  for cell in 0..cell_count {
    expect grid.is_dark[cell] == ((center_of(cell) - center).length() <= reach)
  }
}
