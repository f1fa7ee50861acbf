// The poster and the shadow are compared as grids of cells, each of which is dark or light.
import vectors { Vec2, vec2 }

pub const columns = 50
pub const rows = 54
pub const cell_count = columns * rows

// The poster is measured in centimeters from its center, and y goes up.
pub const cell_size = 2.0
pub const poster_width = 100.0
pub const poster_height = 108.0

pub type Grid { pub readonly is_dark: List<Bool> }
  claim @is_dark.size == cell_count

pub fn Grid.new() -> Grid { Grid { is_dark: List.filled(cell_count, false) } }

// Cells are numbered in reading order.
pub fn center_of(cell: Int) -> Vec2<F64> {
  x = (F64(cell % columns) + 0.5) * cell_size - poster_width / 2.0
  y = poster_height / 2.0 - (F64(cell / columns) + 0.5) * cell_size
  vec2(x, y)
}

// Darkens each cell whose center a shape covers. The shape lies between `low` and `high`.
pub fn Grid.darken(edit self, low: Vec2<F64>, high: Vec2<F64>, covers: fn(Vec2<F64>) -> Bool) {
  claim every cell in 0..cell_count {
    @is_dark[cell]
      == (old @is_dark[cell] or (is_in_box(cell, low, high) and covers(center_of(cell))))
  }

  for row in row_at(high.y)..=row_at(low.y) {
    invariant every at in 0..cell_count {
      is_done = at < row * columns and is_in_box(at, low, high)
      @is_dark[at] == (old @is_dark[at] or (is_done and covers(center_of(at))))
    }

    for column in column_at(low.x)..=column_at(high.x) {
      cell = row * columns + column
      if not @is_dark[cell] and covers(center_of(cell)) { @is_dark[cell] = true }
    }
  }
}

// Whether a cell is one of those that the box from `low` to `high` reaches.
pub spec fn is_in_box(cell: Int, low: Vec2<F64>, high: Vec2<F64>) -> Bool {
  row_at(high.y) <= cell / columns <= row_at(low.y)
    and column_at(low.x) <= cell % columns <= column_at(high.x)
}

fn column_at(x: F64) -> Int {
  ((x + poster_width / 2.0) / cell_size).to_int_clamped(0, columns - 1)
}

fn row_at(y: F64) -> Int {
  ((poster_height / 2.0 - y) / cell_size).to_int_clamped(0, rows - 1)
}
