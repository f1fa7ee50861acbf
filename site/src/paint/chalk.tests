import test_tabs { BrowserTab }
import ../acts { Act }
import ../helpers {
  camera_at, click_at, far_red_can, lone_pipe, near_red_can, open_show, stage_canvas,
}
import ../picking { piece_at }
import ../pieces { Piece }
import ../puzzle { Puzzle }
import ../rail { Spot }

fn speck_at(x: u8, y: u8) -> Outline {
  corner = vec2(F64(x) - 50.0, F64(y) - 50.0)
  Outline.around([corner, corner + vec2(9.0, 0.0), corner + vec2(0.0, 9.0)])
}

test "the numbers keep apart and in sight, wherever the pieces are" (places: [(u8, u8); 3]) {
  clear = Area { low: vec2(0.0, 20.0), high: vec2(150.0, 60.0) }
  discs = place_discs(
    each([0, 1, 2], [0, 0, 0], [0, 1, 0]).map(i => speck_at(places[i].0, places[i].1)),
    clear,
  )
  for i, disc in discs {
    expect 11.0 <= disc.x <= 139.0 and 31.0 <= disc.y <= 49.0
    expect discs[..i].all(other => (other - disc).length() >= 22.0)
  }
}

// The number whose chalk is at a pixel, if any is.
pub fn chalk_at(tab: BrowserTab, pixel: Vec2<F64>) -> Int? {
  color = tab.color_at(stage_canvas, pixel.x, pixel.y)
  known = [(0xff, 0xf2, 0x7a), (0x7f, 0xf0, 0xff), (0xff, 0xa8, 0xec)]
  found = known.find_where(((r, g, b)) => {
    (color.r - r).abs() + (color.g - g).abs() + (color.b - b).abs() < 70
  })

  1 + try found
}

// The number that's on most of a piece's outline, if any is.
pub fn chalk_around(tab: BrowserTab, outline: Outline) -> Int? {
  readings = outline.corners.map(corner => chalk_at(tab, corner.map(F64.floor)))
  [1, 2, 3].first_where(number => 2 * readings.count(it => it == number) > readings.size)
}

// The piece of one of show 412's heaps that's at a pixel of the opening view.
pub fn piece_under(pixel: (F64, F64), act: Act = :rehearsal) -> Piece {
  heap = Puzzle(412, act).heap
  heap[piece_at(heap, camera_at(rail.middle), vec2(pixel.0, pixel.1)) else panic("it missed")]
}

test "chalk stays on its piece as the heap turns, until it's rubbed out" with test_tabs {
  tab = open_show(show: 412)
  click_at(tab, [lone_pipe, near_red_can])
  outlines = [lone_pipe, near_red_can, far_red_can].map(
    it => camera_at(rail.middle).outline_of(piece_under(it))
  )
  expect outlines.map(outline => chalk_around(tab, outline)) == [1, 2, none]

  for _ in 0..17 { tab.press("d") }
  can = camera_at(Spot { along: 65, height: 105 }).outline_of(piece_under(near_red_can))
  expect can.covers(vec2(523.0, 129.0)) and chalk_around(tab, can) == 2

  // Its disc is above it, with a dark figure on it.
  (low, high) = can.bounds()
  disc = vec2((low.x + high.x) / 2.0, low.y - 15.0)
  expect chalk_at(tab, disc + vec2(7.0, 0.0)) == 2
  expect List.filled_by(11, i => chalk_at(tab, disc + vec2(0.0, F64(i - 5)))).has(none)

  tab.click("Rub out")
  expect chalk_around(tab, can) is none
}

test "a chalked piece's outline shows behind other pieces" with test_tabs {
  tab = open_show(show: 412)
  heap = Puzzle(412, :rehearsal).heap
  (opening, turned) = (camera_at(rail.middle), camera_at(Spot { along: 64, height: 105 }))
  buried = List.filled_by(129, i => i).first_where(i => {
    piece_at(heap, opening, opening.project(heap[i].center())) == i
      and turned.outline_of(heap[i]).corners.all(corner => piece_at(heap, turned, corner) != i)
  }) else panic("turning hides no piece")

  pixel = opening.project(heap[buried].center())
  click_at(tab, [(pixel.x, pixel.y)])
  for _ in 0..16 { tab.press("d") }
  expect chalk_around(tab, turned.outline_of(heap[buried])) == 1
}

test "a ring shows which piece the keys have reached" with test_tabs {
  tab = open_show(show: 412)
  corners = camera_at(rail.middle).outline_of(piece_under(lone_pipe)).corners
  tip = corners.max_by(corner => corner.x) else panic("it has no outline")
  for (key, is_ringed) in [("q", true), ("q", false), ("e", true), ("r", false)] {
    tab.press(key)
    colors_beside =
      List.filled_by(9, i => tab.color_at(stage_canvas, tip.x + 4.5, tip.y + F64(i - 4)))
    expect colors_beside.any(color => color.b > 200) == is_ringed
  }
}
