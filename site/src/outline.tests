import vectors { vec2 }

test "an outline leaves out points that are inside it, on its edges or repeated" {
  points = [(2, 2), (4, 4), (0, 0), (2, 0), (0, 4), (4, 0), (4, 4)]
  square = Outline.around(points.map(((x, y)) => vec2(F64(x), F64(y))))
  expect square.corners == [vec2(0.0, 0.0), vec2(4.0, 0.0), vec2(4.0, 4.0), vec2(0.0, 4.0)]
  expect square.covers(vec2(3.9, 0.1)) and not square.covers(vec2(4.1, 2.0))
}

test "an outline covers its points, and its corners are among them" (pairs: List<(i8, i8)>) {
  points = pairs.map(((x, y)) => vec2(F64(x), F64(y)))
  outline = Outline.around(points)
  expect outline.corners.all(corner => points.has(corner))
  if outline.corners.size >= 3 { expect points.all(point => outline.covers(point)) }
}

test "a point's distance is to the nearest side or corner, and is 0 inside" {
  square = Outline.around([vec2(0.0, 0.0), vec2(10.0, 0.0), vec2(10.0, 10.0), vec2(0.0, 10.0)])
  expect square.distance_to(vec2(4.0, 9.0)) == 0.0
  expect square.distance_to(vec2(-2.0, 5.0)) == 2.0
  expect square.distance_to(vec2(13.0, 14.0)) == 5.0
}
