// A show has five acts. Each gives the player less help than the one before.
import random { Rng }
import ./rail { Peephole, Spot }

// The winning spot is at least this many centimeters along the rail from any view of the heap.
pub const least_gap = 40

// The winning spot keeps this far inside the lamp's range, so that the edges give nothing away.
const margin = 15

// `turn` and `tilt` are how far the view can move, and `nearest` and `farthest` are how far from
// the middle of the rail the winning spot may be. An act that has sights paints two cans red.
pub table Act | title: Str | turn: Int | tilt: Int | nearest: Int | farthest: Int
    | has_sights: Bool {
  rehearsal | "Rehearsal" | 65 | 35 | 105 | 140 | true
  matinee   | "Matinee"   | 55 | 30 | 105 | 165 | true
  premiere  | "Premiere"  | 60 | 30 | 105 | 160 | false
  gala      | "Gala"      | 50 | 25 | 105 | 175 | false
  encore    | "Encore"    | 40 | 20 | 105 | 185 | false
}

pub fn Act.peephole(self) -> Peephole { Peephole { half_width: @turn, half_height: @tilt } }

pub fn Act.choose_answer(self, edit rng: Rng) -> Spot {
  claim result.along.abs() >= @peephole().half_width + least_gap

  distance = rng.between(@nearest, @farthest)
  along = if rng.chance(0.5) { distance } else { -distance }
  Spot { along, height: rng.between(rail.lowest + margin, rail.highest - margin) }
}
