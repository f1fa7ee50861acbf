// One act as it's played: the player turns the heap, places the lamp, and switches it on once.
import ./acts { least_gap }
import ./chalk { Chalk, Pair, no_chalk }
import ./light { Light }
import ./puzzle { Puzzle }
import ./rail { Spot }
import ./scoring { Points, Tally }

// Where the lamp stood when it was switched on, what its shadow earned, and which chalked pieces
// line up. So an unmarked round has nothing that could give those away.
pub data Mark { spot: Spot, tally: Tally, points: Points, pairs: List<Pair> }

pub type Round {
  pub readonly puzzle: Puzzle,
  // The direction that the heap is inspected from.
  pub readonly eye: Spot,
  // This is none until the player has placed the lamp.
  pub readonly lamp: Spot?,
  pub readonly chalk: Chalk,
  // This is none while the lamp is unlit.
  pub readonly mark: Mark?,
}
  claim @puzzle.act.peephole().has(@eye)
  // However the heap is turned, the view stays well away from the winning direction.
  claim (@puzzle.answer.along - @eye.along).abs() >= least_gap
  claim @chalk.fits(@puzzle.heap)
  // A mark is for the shadow that the heap casts from the marked spot.
  claim if @mark is some(mark) {
    mark.tally == @puzzle.tally_from(mark.spot)
      and mark.points == scoring.points(mark.tally, @puzzle.par)
  }
  // Pairs are judged from the sculptor's spot, wherever the lamp stood.
  claim if @mark is some(mark) {
    mark.pairs == @chalk.lined_up(@puzzle.heap, Light.at(@puzzle.answer))
  }

pub fn Round.new(puzzle: Puzzle) -> Round {
  claim identical(result.puzzle, puzzle) and result.lamp is none and result.mark is none
  claim result.chalk == no_chalk

  Round { puzzle, eye: rail.middle, lamp: none, chalk: no_chalk, mark: none }
}

pub fn Round.look_from(edit self, along: Int, height: Int) {
  claim @eye == @puzzle.act.peephole().nearest(along, height)
  claim identical(self, Round { ..old self, eye: @eye })

  @eye = @puzzle.act.peephole().nearest(along, height)
}

// A lit lamp can still be moved, to see other shadows, but that doesn't change the mark.
pub fn Round.place_lamp(edit self, spot: Spot) {
  claim identical(self, Round { ..old self, lamp: spot })

  @lamp = spot
}

// Switching on fixes the chalk. Chalk that doesn't fit the heap is ignored too.
pub fn Round.set_chalk(edit self, wanted: Chalk) {
  claim identical(self, Round { ..old self, chalk: @chalk })
  claim @chalk == (if @mark is none and wanted.fits(@puzzle.heap) { wanted } else { old @chalk })

  if @mark is none and wanted.fits(@puzzle.heap) { @chalk = wanted }
}

// Returns false if the lamp hasn't been placed, or is on already.
pub fn Round.switch_on(edit self) -> Bool {
  claim result == (old @lamp is not none and old @mark is none)
  claim if not result { identical(self, old self) }
  claim identical(self, Round { ..old self, mark: @mark })
  claim if result { @mark is some(mark) and @lamp == mark.spot }

  spot = @lamp else return false
  if @mark is not none { return false }
  tally = @puzzle.tally_from(spot)
  pairs = @chalk.lined_up(@puzzle.heap, Light.at(@puzzle.answer))
  @mark = Mark { spot, tally, points: scoring.points(tally, @puzzle.par), pairs }
  true
}

pub fn Round.points(self) -> Points {
  claim if @mark is some(mark) { result == @puzzle.points_from(mark.spot) } else { result == 0 }

  @mark?.points else 0
}
