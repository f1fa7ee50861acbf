// A shadow is scored by its cells alone. Nothing here knows where the lamp stood.
import ./cells { Grid, cell_count }

pub const full_marks = 100

pub type Count = Int where 0 <= it <= cell_count
pub type Points = Int where 0 <= it <= full_marks

// How a shadow falls on one cell of the poster.
pub type CellKind = covered | missed | spilled | blank

pub table kind_of_cell(is_dancer: Bool, is_shadow: Bool) -> CellKind {
  true  | true  => :covered
  true  | false => :missed
  false | true  => :spilled
  false | false => :blank
}

pub data Tally { covered: Count, missed: Count, spilled: Count }

// How many more cells match the poster than would if there were no shadow at all.
pub fn Tally.net(self) -> Int { @covered - @spilled }

// The cells among the first `end` that are dark in both grids, or light in both.
pub spec fn matching(poster: Grid, shadow: Grid, end: Int) -> Int {
  range_list(0, end).count(i => poster.is_dark[i] == shadow.is_dark[i])
}

pub fn compare(poster: Grid, shadow: Grid) -> Tally {
  spec all = range_list(0, cell_count)
  claim result.covered == all.count(i => poster.is_dark[i] and shadow.is_dark[i])
  claim result.missed == all.count(i => poster.is_dark[i] and not shadow.is_dark[i])
  claim result.spilled == all.count(i => not poster.is_dark[i] and shadow.is_dark[i])
  claim result.net() == matching(poster, shadow, cell_count) - all.count(i => not poster.is_dark[i])

  var covered = 0, missed = 0, spilled = 0
  for cell in 0..cell_count {
    match kind_of_cell(poster.is_dark[cell], shadow.is_dark[cell]) {
      :covered => covered += 1
      :missed => missed += 1
      :spilled => spilled += 1
      :blank => continue
    }
  }

  Tally { covered, missed, spilled }
}

// Scrap never fills a figure exactly, so full marks go to `par`, the sculptor's own shadow.
pub fn points(tally: Tally, par: Tally) -> Points {
  claim (result == full_marks) == (tally.net() >= par.net())
  claim if 0 <= tally.net() < par.net() { result == full_marks * tally.net() / par.net() }
  claim if tally.net() <= 0 < par.net() { result == 0 }

  if tally.net() >= par.net() { return full_marks }
  if tally.net() <= 0 { return 0 }
  full_marks * tally.net() / par.net()
}

// A shadow that matches as many cells as another never earns less, so equal matches earn the same.
pub proof fn as_good_earns_as_much(poster: Grid, one: Grid, other: Grid, par: Tally) {
  require matching(poster, one, cell_count) >= matching(poster, other, cell_count)
  claim points(compare(poster, one), par) >= points(compare(poster, other), par)
}
