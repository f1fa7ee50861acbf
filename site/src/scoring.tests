import vectors { vec2 }

// A bar that's five cells high.
fn bar(left: F64, right: F64) -> Grid {
  var grid = Grid()
  grid.darken(vec2(left, 0.0), vec2(right, 10.0), at => left < at.x < right and 0.0 < at.y < 10.0)
  grid
}

expect compare(bar(0.0, 20.0), bar(6.0, 22.0)) == Tally { covered: 35, missed: 15, spilled: 5 }

fn bar_points(left: F64, right: F64) -> Points {
  points(compare(bar(0.0, 20.0), bar(left, right)), Tally { covered: 45, missed: 5, spilled: 5 })
}

expect bar_points(6.0, 22.0) == 75

test "a shadow that's off to the left earns the same as one that's as far off to the right" {
  expect bar_points(-4.0, 16.0) == 75 and bar_points(4.0, 24.0) == 75
}

test "a shadow that beats the sculptor's earns full marks, and no more" {
  expect bar_points(0.0, 20.0) == 100
}

test "blotting out the poster earns nothing, and nor does missing it" {
  expect bar_points(-50.0, 50.0) == 0 and bar_points(80.0, 90.0) == 0
}
