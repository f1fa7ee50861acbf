expect Spot.nearest(900, -3) == Spot { along: 200, height: 40 }
expect Spot.nearest(-900, 500) == Spot { along: -200, height: 170 }

expect Spot { along: -120, height: 60 }.describe() == "120 cm left, 60 cm high"
expect Spot { along: 5, height: 170 }.describe() == "5 cm right, 170 cm high"
expect middle.describe() == "in the middle, 105 cm high"

test "a view stops at the peephole's edges" {
  peephole = Peephole { half_width: 50, half_height: 20 }
  expect peephole.nearest(51, 0) == Spot { along: 50, height: 85 }
  expect peephole.nearest(-400, 126) == Spot { along: -50, height: 125 }
  expect not peephole.has(Spot { along: 51, height: 105 })
}

test "a glide starts and ends exactly on its spots" (from: Spot, to: Spot) {
  expect from.toward(to, 0.0) == from and from.toward(to, 1.0) == to
}

expect middle.toward(Spot { along: -100, height: 145 }, 0.25) == Spot { along: -25, height: 115 }
