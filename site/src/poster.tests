import test_tabs { BrowserTab, css, open_tab, wait }
import ./acts { Act }
import ./cells
import ./helpers { light_from, open_show, try_and_go_on }
import ./puzzle { Puzzle }
import ./rail { Spot }

with test_tabs

fn color_of_cell(tab: BrowserTab, cell: Int) -> (Int, Int, Int) {
  box = tab.bounding_box(css("#poster"))
  place = cells.center_of(cell)
  color = tab.color_at(
    css("#poster"),
    (place.x + 50.0) / 100.0 * box.width,
    (54.0 - place.y) / 108.0 * box.height,
  )
  (color.r, color.g, color.b)
}

// A cell on the dancer's edge is partly inked, so only those among like neighbors are read.
fn expect_dancer(tab: BrowserTab, is_dark: [Bool]) {
  for cell in 51..2640 by 13 {
    if [-50, -1, 1, 50].any(step => is_dark[cell + step] != is_dark[cell]) { continue }
    expect (color_of_cell(tab, cell).0 < 128) == is_dark[cell]
  }
}

test "in each act, the poster shows the dancer that shadows are scored against" {
  set_time_limit(120s)
  tab = open_show()
  wait(400ms)
  expect tab.texts(css(".poster figcaption")) == ["Rain Dance"]
  for act in Act.all {
    expect_dancer(tab, Puzzle(7, act).poster.is_dark)
    if act is :encore { break }
    try_and_go_on(tab, [rail.middle])
  }
}

test "a tab that's moved on from a heap that was tried shows the next one's dancer" {
  (first, second) = (open_show(), open_show())
  for tab in [first, second] { light_from(tab, rail.middle) }
  wait(400ms)
  expect_dancer(second, Puzzle(7, :matinee).poster.is_dark)
}

fn expect_cells_from(tab: BrowserTab, spot: Spot) {
  played = Puzzle(7, :rehearsal)
  shadow = played.shadow_from(spot)
  for cell in 0..cells.cell_count by 11 {
    expected = match (played.poster.is_dark[cell], shadow.is_dark[cell]) {
      (true, true) => (0x1c, 0x1a, 0x20)
      (true, false) => (0x7f, 0xb0, 0xc4)
      (false, true) => (0xdc, 0x54, 0x30)
      (false, false) => (0xe8, 0xd9, 0xb7)
    }

    expect color_of_cell(tab, cell) == expected
  }
}

test "once the lamp is on, the poster colors each cell by how the shadow falls on it" {
  set_time_limit(120s)
  tab = open_show()
  guess = Spot { along: -100, height: 120 }
  light_from(tab, guess)
  wait(3s)
  expect_cells_from(tab, guess)
  tab.click("Skip")
  expect_cells_from(tab, Spot { along: -131, height: 108 })
}
