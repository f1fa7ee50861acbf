// The buttons on the stage, and the dancer whom they mustn't hide.
import random
import test_tabs { BoundingBox, BrowserTab, css, open_blank_tab, wait }
import vectors { Vec2, vec2 }
import ./acts { Act }
import ./camera { Camera }
import ./dancer
import ./helpers { guess, light_from, reading, stage_canvas, stage_colors }
import ./light { Light }
import ./outline { Outline }
import ./paint/beam { expect_shadow_from, studio_camera }
import ./paint/lamp_view { lamp_camera }
import ./puzzle { Puzzle, last_show }
import ./rail { Spot }
import ./ray_model { wall_point }

with test_tabs

const windows = [(1280, 800), (390, 760), (375, 667), (844, 390), (740, 360), (667, 375)]

fn open_on(width: Int, height: Int, is_touch: Bool, show: Int) -> BrowserTab {
  tab = open_blank_tab()
  if is_touch { tab.add_touch_screen() }
  tab.resize(width, height, pixel_ratio: 2.0)
  tab.visit("/?show={show}")
  tab.set_frame_rate(2)
  tab
}

// The box around some places on the poster, as a lamp on the sculptor's spot throws them.
fn box_on_wall(lens: Camera, shown: Puzzle, places: [Vec2<F64>]) -> (Vec2<F64>, Vec2<F64>) {
  Outline.around(places.map(place => lens.project(wall_point(shown.answer, place)))).bounds()
}

fn expect_clear_of_buttons(tab: BrowserTab, bounds: (Vec2<F64>, Vec2<F64>)) {
  (low, high) = bounds
  stage = tab.bounding_box(stage_canvas)
  expect low.x >= 0.0 and low.y >= 0.0 and high.x <= stage.width and high.y <= stage.height
  (corner, size) = (vec2(stage.x, stage.y) + low, high - low)
  hers = BoundingBox { x: corner.x, y: corner.y, width: size.x, height: size.y }
  expect not tab.bounding_boxes(css(".stage button, .views")).any(button => button.overlaps(hers))
}

// The mound's shadow is the hill that she stands on, and no part of her.
fn shadow_corners(shown: Puzzle) -> List<Vec2<F64>> {
  corners = shown.heap.flat_map(piece => Light.at(shown.answer).shadow_of(piece).corners)
  corners.filter(corner => corner.y >= dancer.ground)
}

// Every dancer is within these. slow/every_heap.stet checks the top of her shadow too.
const poster_corners = [vec2(-50.0, 54.0), vec2(50.0, 54.0), vec2(-50.0, -54.0), vec2(50.0, -54.0)]

fn expect_dancer_in_sight(tab: BrowserTab, shown: Puzzle) {
  expect reading(tab) == "The lamp is {shown.answer.describe()}."
  places = shadow_corners(shown)
  if tab.name_of(stage_canvas).contains("as the lamp sees it") {
    lens = lamp_camera(tab, shown.answer)
    expect_clear_of_buttons(tab, box_on_wall(lens, shown, places))
  } else {
    lens = studio_camera(tab, shown, shown.answer)
    expect_clear_of_buttons(tab, box_on_wall(lens, shown, places))
    expect_shadow_from(tab, shown, shown.answer, 8)
  }
}

test "on a phone, a head, a parasol and a fan are clear of the buttons, also by a link" {
  set_time_limit(120s)
  (show, width, height, answer) = each(
    (126, 375, 667, Spot { along: -110, height: 58 }),
    (72, 390, 760, Spot { along: -113, height: 66 }),
    (90509, 667, 375, Spot { along: 114, height: 57 }),
    (90509, 740, 360, Spot { along: 114, height: 57 }),
  )
  shown = Puzzle(show, :rehearsal)
  expect shown.answer == answer
  tab = open_on(width, height, true, show)
  light_from(tab, guess)
  wait(20s)
  expect_dancer_in_sight(tab, shown)
  tab.tap("Through the lamp")
  expect_dancer_in_sight(tab, shown)

  for name in ["studio", "lamp"] {
    tab.visit("/?show={show}&heap=1&along={answer.along}&height={answer.height}&view={name}")
    expect_dancer_in_sight(tab, shown)
  }
}

test "in any of these windows, the buttons are as large as ever, and hide no heap's dancer" {
  set_time_limit(120s)
  ((width, height), is_touch) = (windows[each(0..windows.size)], each(false, true))
  var rng = random.new(width + Int(is_touch))
  shown = Puzzle(1 + rng.below(last_show), :rehearsal)
  tab = open_on(width, height, is_touch, shown.show)
  light_from(tab, guess)
  tab.click("Skip")
  boxes = tab.bounding_boxes(css(".view-tools > *"))
  expect boxes.all(box => box.height >= (if is_touch { 44.0 } else { 32.0 }))

  // That heap's pixels show that the page uses this camera, so the others needn't be opened.
  expect_dancer_in_sight(tab, shown)
  for i in 0..30 {
    other = Puzzle(1 + rng.below(last_show), Act.all[i % 5])
    lens = studio_camera(tab, other, other.answer)
    expect_clear_of_buttons(tab, box_on_wall(lens, other, poster_corners))
  }

  tab.click("Through the lamp")
  expect_clear_of_buttons(tab, box_on_wall(lamp_camera(tab, shown.answer), shown, poster_corners))
}

test "in any of these windows, the picture doesn't move as the buttons appear" {
  set_time_limit(120s)
  ((width, height), is_touch) = (windows[each(0..windows.size)], each(false, true))
  tab = open_on(width, height, is_touch, 126)

  // From the sculptor's spot the lamp has no way to glide. A miss has a longer verdict.
  shown = Puzzle(126, :rehearsal)
  for spot in [shown.answer, Spot { along: 0, height: 40 }] {
    light_from(tab, spot)
    expect test_tabs.becomes_true(10s, () => tab.is_visible(css(".verdict")))
    wait(1.5s)
    expect tab.is_visible("Skip") and not tab.is_visible("Copy this view")
    (box, colors) = (tab.bounding_box(stage_canvas), stage_colors(tab))
    skip = tab.bounding_box("Skip")

    wait(20s)
    expect tab.is_visible("Copy this view") and tab.bounding_box(stage_canvas) == box
    if spot == shown.answer { expect stage_colors(tab) == colors }
    tools = tab.bounding_box(css(".view-tools"))
    expect skip.y + skip.height <= tools.y + tools.height
    actions = tab.bounding_box(css(".actions"))
    expect actions.y + actions.height < F64(height) + 1.0
    tab.click("Next heap")
  }
}
