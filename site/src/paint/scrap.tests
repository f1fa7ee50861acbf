import test_tabs { BrowserTab, TestColor, wait }
import vectors { vec2, vec3 }
import ../acts { Act }
import ../camera { Shot }
import ../helpers { light_from, open_show, stage_canvas, try_and_go_on, turn_toward }
import ../light { wall_z }
import ../puzzle { Puzzle }
import ../rail { Spot }
import ../ray_model { Tracer, lamp_at, wall_point }
import ./beam { studio_camera }

with test_tabs

// The bare wall is #1a1f2a and the floor is #17151a, or a little darker. Some scrap is as dark as
// they are, so it takes the hue to tell them apart.
fn is_bare(color: TestColor, is_floor: Bool) -> Bool {
  if is_floor { return color.g < color.r < color.b <= 27 }
  color.r <= 27 and 25 <= color.b <= 43 and 4 * color.b >= 5 * color.g
}

// The wall and the floor are dim and bluish, even behind a thread.
fn could_be_room(color: TestColor) -> Bool { color.r < 70 and color.b > color.r }

// Compares the stage with rays traced from `eye`. The camera is made here, so that it doesn't
// follow a mistake in the page's framing.
pub fn expect_heap_seen_from(tab: BrowserTab, heap: [Piece], eye: Spot) {
  box = tab.bounding_box(stage_canvas)
  from = lamp_at(eye)
  lens = Camera(Shot.close_up(from), vec2(box.width, box.height))
  tracer = Tracer(heap)

  // If a piece that stands clear of the others is left out, the room shows in its place. A slate
  // board's grain can be the very color of the wall, so it takes more than one point to tell.
  var pieces_read = 0
  for piece in heap {
    points =
      [0.2, 0.4, 0.6, 0.8].map(along => middle_of(piece.foot).mix(middle_of(piece.head), along))
    ends = points.map(point => from.mix(point, (from.z - wall_z) / (from.z - point.z)))
    alone = ends.filter(end => tracer.hits(from, end) == 1 and lens.project(end).y < box.height)
    if alone.size < 2 { continue }
    expect alone.any(end => {
      pixel = lens.project(end)
      not is_bare(tab.color_at(stage_canvas, pixel.x, pixel.y), end.y < 0.0)
    })

    pieces_read += 1
  }

  var gaps_read = 0
  for x in -60..=60 by 15 {
    for y in -45..=60 by 15 {
      beyond = wall_point(eye, vec2(F64(x), F64(y)))
      pixel = lens.project(beyond)
      if not tracer.is_clear(from, beyond) { continue }
      expect could_be_room(tab.color_at(stage_canvas, pixel.x, pixel.y))
      gaps_read += 1
    }
  }

  expect pieces_read >= 20 and gaps_read >= 10
}

test "each heap is drawn from the player's viewpoint, on a phone as on a desktop" {
  set_time_limit(120s)
  (show, width, height, sharpness) =
    each((11, 1280, 800, 1.0), (12, 390, 760, 3.0), (13, 844, 390, 3.0))
  tab = open_show(show: show)
  tab.resize(width, height, pixel_ratio: sharpness)
  wait(400ms)
  expect_heap_seen_from(tab, Puzzle(show, :rehearsal).heap, rail.middle)

  for act in Act.all {
    played = Puzzle(show, act)
    turn_toward(tab, played.answer)
    corner = Spot {
      along: if played.answer.along < 0 { -act.turn } else { act.turn },
      height: if played.answer.height < 105 { 105 - act.tilt } else { 105 + act.tilt },
    }

    expect_heap_seen_from(tab, played.heap, corner)
    if act is :encore { break }
    try_and_go_on(tab, [rail.middle])
  }
}

// For points all over the red cans that have another piece in front or behind, whether rays say
// that the can shows there, and whether the stage does.
fn red_readings(tab: BrowserTab, heap: [Piece], eye: Spot) -> List<(Bool, Bool)> {
  box = tab.bounding_box(stage_canvas)
  from = lamp_at(eye)
  lens = Camera(Shot.close_up(from), vec2(box.width, box.height))
  others = Tracer(heap.filter(piece => piece.paint is not :red))
  var readings = List<(Bool, Bool)>()
  for can in heap.filter(piece => piece.paint is :red) {
    for corner in can.corners() {
      point = can.center().mix(corner, 0.7)
      beyond = from.mix(point, 2.0)

      // A piece may run through the can, and then it's neither in front nor behind.
      before_can = point + (from - point).normalize_or_zero() * 8.0
      is_hidden = others.hits(from, before_can, margin: -0.3) > 0
      hides = others.hits(from, point, margin: 0.5) == 0 and others.hits(point, beyond) > 0
      if not is_hidden and not hides { continue }
      pixel = lens.project(point)
      color = tab.color_at(stage_canvas, pixel.x, pixel.y)
      readings.push((hides, color.r > 2 * color.g))
    }
  }

  readings
}

// Pieces are painted whole, in the order of their middles, so one that crosses another can be
// partly on the wrong side of it. Only the red cans can be told from the rest by their color.
test "the red cans hide what's behind them, and are hidden by what's in front" {
  set_time_limit(120s)
  var readings = List<(Bool, Bool)>()
  for show in 1..=8 {
    tab = open_show(show: show)
    wait(400ms)
    readings.append(red_readings(tab, Puzzle(show, :rehearsal).heap, rail.middle))
    tab.close()
  }

  for should_show in [true, false] {
    found = readings.filter(it => it.0 == should_show)
    expect found.size >= 20
    expect found.count(it => it.1 == should_show) * 100 >= found.size * 90
  }
}

test "the drum, which is mostly below the close-up, is drawn in the wide shot" {
  tab = open_show()
  shown = Puzzle(7, :rehearsal)
  light_from(tab, shown.answer)
  tab.click("Skip")
  lens = studio_camera(tab, shown, shown.answer)

  // These are on its foot, its core and its top, which are all brighter than the floor.
  for point in [vec3(-20.0, 2.5, 56.0), vec3(0.0, 18.0, 34.0), vec3(0.0, 39.5, 60.0)] {
    pixel = lens.project(point)
    expect tab.color_at(stage_canvas, pixel.x, pixel.y).r > 52
  }
}
