import test_tabs { BrowserTab, css, open_tab, wait }
import ./cells
import ./helpers { light_from, open_show }
import ./puzzle { Puzzle }
import ./rail { Spot }

with test_tabs

fn color_of_cell(tab: BrowserTab, cell: Int) -> (Int, Int, Int) {
  box = tab.bounding_box(css("#poster"))
  place = cells.center_of(cell)
  color = tab.color_at(
    css("#poster"),
    (place.x + 50.0) / 100.0 * box.width,
    (54.0 - place.y) / 108.0 * box.height,
  )
  (color.r, color.g, color.b)
}

test "the poster shows the dancer that shadows are scored against" {
  tab = open_show()
  wait(400ms)
  expect tab.texts(css(".poster figcaption")) == ["Rain Dance"]

  // A cell on the dancer's edge is partly inked, so only those among like neighbors are read.
  is_dark = Puzzle(7, :rehearsal).poster.is_dark
  for cell in 51..2640 by 13 {
    if [-50, -1, 1, 50].any(step => is_dark[cell + step] != is_dark[cell]) { continue }
    expect (color_of_cell(tab, cell).0 < 128) == is_dark[cell]
  }
}

test "once the lamp is on, the poster colors each cell by how the shadow falls on it" {
  tab = open_show()
  guess = Spot { along: -100, height: 120 }
  light_from(tab, guess)
  wait(3s)
  played = Puzzle(7, :rehearsal)
  shadow = played.shadow_from(guess)
  for cell in 0..cells.cell_count by 11 {
    expected = match (played.poster.is_dark[cell], shadow.is_dark[cell]) {
      (true, true) => (0x1c, 0x1a, 0x20)
      (true, false) => (0x7f, 0xb0, 0xc4)
      (false, true) => (0xdc, 0x54, 0x30)
      (false, false) => (0xe8, 0xd9, 0xb7)
    }

    expect color_of_cell(tab, cell) == expected
  }
}
