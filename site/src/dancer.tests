import random
import ./poses { poses }

fn dancer_for(pose: Pose, seed: Int) -> Dancer {
  var rng = random.new(seed)
  Dancer.generate(pose, edit rng)
}

test "a stroke tapers, and has round ends" {
  stroke = Stroke {
    part: :limb,
    from: both(0.0),
    to: vec2(10.0, 0.0),
    from_radius: 3.0,
    to_radius: 1.0,
  }

  expect stroke.covers(vec2(5.0, 1.9)) and not stroke.covers(vec2(5.0, 2.1))
  expect stroke.covers(vec2(-2.9, 0.0)) and not stroke.covers(vec2(-2.5, 2.5))
}

test "every dancer fits the poster, and stands on its ground" (seed: u32) {
  for pose in poses {
    strokes = dancer_for(pose, seed).strokes
    expect strokes.all(stroke => stroke.low().x > -50.0 and stroke.high().x < 50.0)
    expect strokes.all(stroke => stroke.high().y < 54.0)
    expect (strokes.map(stroke => stroke.low().y).min() else 0.0).is_near(ground, 0.001)
  }
}

test "a pose makes a different dancer each time, who fills a fair part of the poster" {
  for pose in poses {
    grid = dancer_for(pose, 1).cells()
    expect 250 < grid.is_dark.count(is_dark => is_dark) < 900
    expect grid != dancer_for(pose, 2).cells()
  }
}
