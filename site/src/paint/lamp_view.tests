import test_tabs { BrowserTab, css, wait }
import vectors { Vec2, vec2, vec3 }
import ../acts { Act }
import ../cells
import ../helpers {
  chalked, click_at, far_red_can, guess, light_from, near_red_can, open_show, place_lamp, reading,
  rehearsal_answer, scores, stage_canvas,
}
import ../puzzle { Puzzle, ShowNumber }
import ../rail { Spot }
import ../ray_model { Tracer, lamp_at }
import ./chalk { chalk_around }
import ./scrap { expect_heap_seen_from }

const corner = Spot { along: -200, height: 40 }
const any_area = Area { low: vec2(0.0, 50.0), high: vec2(896.0, 600.0) }

fn pixel_of(lens: Camera, place: Vec2<F64>) -> Vec2<F64> {
  lens.project(vec3(place.x, 130.0 + place.y, 0.0))
}

// For each cell, whether a piece's outline on the stage is over its middle.
fn hidden_cells(shown: Puzzle, spot: Spot) -> List<Bool> {
  lens = Camera.through(lamp_at(spot), any_area)
  outlines = shown.heap.map(piece => lens.outline_of(piece))
  middles = List.filled_by(cells.cell_count, cell => pixel_of(lens, cells.center_of(cell)))
  middles.map(middle => outlines.any(outline => outline.covers(middle)))
}

test "the pieces hide most of the dancer's 436 cells from the sculptor's spot, and fewer elsewhere" {
  (spot, count) = each((rehearsal_answer, 418), (guess, 396), (corner, 302))
  shown = Puzzle(412, :rehearsal)
  hidden = hidden_cells(shown, spot)
  hers = List.filled_by(cells.cell_count, i => i).filter(cell => shown.poster.is_dark[cell])
  expect hers.size == 436 and hers.count(cell => hidden[cell]) == count
}

test "the pieces hide just the cells that are scored" (show: ShowNumber, act: Act, spot: Spot) {
  shown = Puzzle(show, act)
  expect hidden_cells(shown, spot) == shown.shadow_from(spot).is_dark
}

// Also checks that the whole poster is on the stage, with nothing over it.
pub fn lamp_camera(tab: BrowserTab, spot: Spot) -> Camera {
  (stage, views, words) = (
    tab.bounding_box(stage_canvas),
    tab.bounding_box(css(".views")),
    tab.bounding_box(css(".verdict")),
  )
  bottom = if words.overlaps(stage) { words.y - stage.y } else { stage.height }
  clear = Area { low: vec2(0.0, views.y + views.height - stage.y), high: vec2(stage.width, bottom) }
  lens = Camera.through(lamp_at(spot), clear)
  for x in [-50.0, 50.0] {
    for y in [-54.0, 54.0] {
      expect clear.nearest(pixel_of(lens, vec2(x, y))) == pixel_of(lens, vec2(x, y))
    }
  }

  lens
}

// Reads cells all over the poster, and compares them with rays traced from the lamp.
pub fn expect_view_from(tab: BrowserTab, shown: Puzzle, spot: Spot) {
  expect reading(tab) == "The lamp is {spot.describe()}."
  lens = lamp_camera(tab, spot)
  tracer = Tracer(shown.heap)
  margin = 1.0 / lens.scale_at(heap_center)
  steps = [vec2(1.0, 1.0), vec2(1.0, -1.0), vec2(-1.0, 1.0), vec2(-1.0, -1.0)]
  var hidden_count = 0, bare_count = 0
  for cell in 0..cells.cell_count {
    is_hers = shown.poster.is_dark[cell]
    if cell % (if is_hers { 3 } else { 37 }) != 0 { continue }
    place = cells.center_of(cell)
    around = steps.map(step => shown.dancer.strokes.any(it => it.covers(place + step * margin)))
    if around.has(not is_hers) { continue }
    is_hidden = tracer.is_shaded(spot, place, margin) else continue
    pixel = pixel_of(lens, place)
    color = tab.color_at(stage_canvas, pixel.x, pixel.y)
    expect ((color.r, color.g, color.b) == (0xdc, 0xe8, 0xf4)) == (is_hers and not is_hidden)
    if not is_hers and not is_hidden { expect (color.r, color.g, color.b) == (0x1a, 0x1f, 0x2a) }
    if is_hidden { hidden_count += 1 } else { bare_count += 1 }
  }

  expect hidden_count >= 30 and bare_count >= 10
}

test "the view follows the lamp, whatever moves it, on a stage of any size" with test_tabs {
  set_time_limit(120s)
  (width, height, sharpness) = each((1280, 800, 1.0), (390, 760, 3.0), (844, 390, 3.0))
  shown = Puzzle(412, :rehearsal)
  tab = open_show(show: 412)
  tab.resize(width, height, pixel_ratio: sharpness)
  light_from(tab, guess)
  tab.click("Skip")
  tab.click("Through the lamp")
  expect_view_from(tab, shown, rehearsal_answer)
  tab.click("Yours")
  wait(2s)
  expect_view_from(tab, shown, guess)
  place_lamp(tab, corner)
  expect_view_from(tab, shown, corner)

  // As in the studio, a drag across the stage's shorter side is 190 cm.
  side = min(tab.bounding_box(stage_canvas).width, tab.bounding_box(stage_canvas).height)
  tab.point_at(stage_canvas, 100.0, 200.0)
  tab.pointer_down()
  tab.point_at(stage_canvas, 100.0 + 0.5 * side, 200.0 - 0.2 * side)
  tab.pointer_up()
  tab.press("left")
  expect_view_from(tab, shown, Spot { along: -106, height: 78 })
  expect tab.texts(css(".points b")) == ["77"]
}

fn is_through_lamp(tab: BrowserTab) -> Bool {
  is_pressed = tab.texts(css(".views [aria-pressed=true]")) == ["Through the lamp"]
  expect is_pressed == tab.name_of(stage_canvas).contains("as the lamp sees it")
  is_pressed
}

test "the view changes only once the reveal is over, which ends in the studio" with test_tabs {
  set_time_limit(120s)
  tab = open_show(show: 412)
  place_lamp(tab, guess)
  tab.press("v")
  expect tab.count(css(".views")) == 0
  expect_heap_seen_from(tab, Puzzle(412, :rehearsal).heap, rail.middle)

  tab.press("l")
  for delay in [0s, 2s, 2.6s] {
    wait(delay)
    tab.press("v")
    expect tab.is_visible("Skip") and not is_through_lamp(tab)
  }

  if each(false, true) { tab.double_click("Skip") } else { wait(3s) }
  expect not is_through_lamp(tab)
  tab.key_down("v")
  tab.key_repeat("v")
  tab.key_up("v")
  expect is_through_lamp(tab)
  tab.click("Studio")
  expect not is_through_lamp(tab)
}

test "the chalk shows through the lamp, and none of it reaches the next heap" with test_tabs {
  set_time_limit(120s)
  tab = open_show(show: 412)
  click_at(tab, [near_red_can, far_red_can])
  light_from(tab, guess)
  tab.click("Skip")
  tab.press("v")
  [near, far] = Puzzle(412, :rehearsal).heap.filter(it => it.paint is :red) else panic("no sights")
  lens = lamp_camera(tab, rehearsal_answer)
  expect lens.depth_of(near.center()) < lens.depth_of(far.center())
  expect lens.outline_of(near).covers(lens.project(far.center()))

  place_lamp(tab, rail.middle)
  expect [near, far].map(can => chalk_around(tab, lamp_camera(tab, rail.middle).outline_of(can)))
    == [1, 2]

  // The lamp is still gliding when the next heap is asked for.
  tab.click("Sculptor's")
  wait(400ms)
  tab.click("Next heap")
  for _ in 0..2 {
    expect_heap_seen_from(tab, Puzzle(412, :matinee).heap, rail.middle)
    expect chalked(tab) == "" and reading(tab) == "Press on the chart to place the lamp."
    tab.press("v")
    wait(2s)
  }

  light_from(tab, guess)
  tab.click("Skip")
  expect scores(tab).starts_with("77 ") and not is_through_lamp(tab)
}
