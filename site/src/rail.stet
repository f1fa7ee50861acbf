// The lamp's stand slides along a rail that runs parallel to the wall, and its pole goes up and
// down. So each direction from which the heap can be lit, or looked at, is a pair of whole
// centimeters.
import json { Json }

pub const rail_end = 200
pub const lowest = 40
pub const highest = 170

// Negative numbers are to the left of someone who faces the wall.
pub type Along = Int where -rail_end <= it <= rail_end
pub type Height = Int where lowest <= it <= highest

pub data Spot { along: Along, height: Height }
pub Spot is Json

pub const middle = Spot { along: 0, height: 105 }

// The closest that the lamp can get to a place that may be out of its range.
pub fn Spot.nearest(along: Int, height: Int) -> Spot {
  claim if -rail_end <= along <= rail_end { result.along == along }
  claim if lowest <= height <= highest { result.height == height }

  Spot { along: along.clamp(-rail_end, rail_end), height: height.clamp(lowest, highest) }
}

// The spot that's a fraction of the way to another.
pub fn Spot.toward(self, other: Spot, fraction: F64) -> Spot {
  claim if fraction == 0.0 { result == self }
  claim if fraction == 1.0 { result == other }
  claim if 0.0 <= fraction <= 1.0 { result.is_between(self, other) }

  Spot.nearest(
    @along + part_of(other.along - @along, fraction),
    @height + part_of(other.height - @height, fraction),
  )
}

pub spec fn Spot.is_between(self, one: Spot, other: Spot) -> Bool {
  min(one.along, other.along) <= @along <= max(one.along, other.along)
    and min(one.height, other.height) <= @height <= max(one.height, other.height)
}

fn part_of(distance: Int, fraction: F64) -> Int {
  require distance.abs() <= 2 * rail_end
  claim if fraction == 0.0 { result == 0 }
  claim if fraction == 1.0 { result == distance }
  claim if 0.0 <= fraction <= 1.0 { min(0, distance) <= result <= max(0, distance) }

  (F64(distance) * fraction).round().to_int_clamped(-1000, 1000)
}

pub fn Spot.describe(self) -> Text {
  place = if @along == 0 {
    "in the middle"
  } else if @along < 0 {
    "{-@along} cm left"
  } else {
    "{@along} cm right"
  }

  "{place}, {@height} cm high"
}

// The directions that the heap can be inspected from: a box around the middle spot.
pub data Peephole { half_width: Int, half_height: Int }
  where 0 <= half_width <= 100 and 0 <= half_height <= 60

pub fn Peephole.has(self, spot: Spot) -> Bool {
  spot.along.abs() <= @half_width and (spot.height - middle.height).abs() <= @half_height
}

pub fn Peephole.nearest(self, along: Int, height: Int) -> Spot {
  claim @has(result)
  claim if along.abs() <= @half_width { result.along == along }
  claim if (height - middle.height).abs() <= @half_height { result.height == height }

  Spot {
    along: along.clamp(-@half_width, @half_width),
    height: height.clamp(middle.height - @half_height, middle.height + @half_height),
  }
}
