// A puzzle is one act's poster and heap. The same show number always gives the same five.
import random
import ./acts { Act, least_gap }
import ./cells { Grid }
import ./dancer { Dancer }
import ./light { Light }
import ./mound
import ./pieces { Piece }
import ./poses { Pose, poses }
import ./rail { Spot }
import ./scoring { Points, Tally }
import ./sculptor

pub const last_show = 99_999

pub type ShowNumber = Int where 1 <= it <= last_show

pub type Puzzle {
  pub readonly show: ShowNumber,
  pub readonly act: Act,
  pub readonly dancer: Dancer,
  pub readonly poster: Grid,
  pub readonly heap: List<Piece>,
  pub readonly answer: Spot,
  // How the shadow from the answer compares with the poster.
  pub readonly par: Tally,
}
  claim @answer.along.abs() >= @act.peephole().half_width + least_gap
  claim @poster == @dancer.cells()
  claim @par == scoring.compare(@poster, Light.at(@answer).shadow_cells(@heap))

pub fn Puzzle.new(show: ShowNumber, act: Act) -> Puzzle {
  claim result.show == show and result.act == act

  var rng = random.stream(show, Int(act) + 1)
  answer = act.choose_answer(edit rng)
  light = Light.at(answer)
  dancer = Dancer.generate(pose_for(show, act), edit rng)
  poster = dancer.cells()
  heap = sculptor.scatter(dancer, light, act.has_sights, edit rng)
    + mound.pile_up(dancer, light, edit rng)
  par = scoring.compare(poster, light.shadow_cells(heap))
  Puzzle { show, act, dancer, poster, heap, answer, par }
}

// No pose comes up twice in a show.
fn pose_for(show: ShowNumber, act: Act) -> Pose {
  var rng = random.stream(show, 0)
  rng.sample(poses, Act.all.size)[Int(act)]
}

pub fn Puzzle.shadow_from(self, lamp: Spot) -> Grid { Light.at(lamp).shadow_cells(@heap) }

pub fn Puzzle.tally_from(self, lamp: Spot) -> Tally { scoring.compare(@poster, @shadow_from(lamp)) }

pub fn Puzzle.points_from(self, lamp: Spot) -> Points { scoring.points(@tally_from(lamp), @par) }

pub proof fn every_puzzle_can_be_won(puzzle: Puzzle) {
  claim puzzle.points_from(puzzle.answer) == scoring.full_marks
}

// Where a lamp stands counts for nothing, apart from the cells that its shadow matches.
pub proof fn only_the_figure_counts(puzzle: Puzzle, one: Spot, other: Spot) {
  spec one_matches = scoring.matching(puzzle.poster, puzzle.shadow_from(one), cells.cell_count)
  spec other_matches = scoring.matching(puzzle.poster, puzzle.shadow_from(other), cells.cell_count)
  claim if one_matches == other_matches { puzzle.points_from(one) == puzzle.points_from(other) }
  claim if one_matches > other_matches { puzzle.points_from(one) >= puzzle.points_from(other) }

  if one_matches > other_matches {
    scoring.as_good_earns_as_much(
      puzzle.poster,
      puzzle.shadow_from(one),
      puzzle.shadow_from(other),
      puzzle.par,
    )
  }
}
