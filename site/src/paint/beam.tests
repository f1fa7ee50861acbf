import test_tabs { BrowserTab, css, wait }
import ../acts { Act }
import ../framing
import ../helpers { light_from, open_show, place_lamp, reading, stage_canvas }
import ../puzzle { Puzzle }
import ../rail { Spot }
import ../ray_model { Tracer, lamp_at, wall_point }
import ../round { Round }

with test_tabs

// How far down the stage its buttons reach. During the reveal the view's are hidden, so they can't
// be measured, and this is only right where they fit in one row.
fn headroom_of(tab: BrowserTab) -> F64 {
  buttons = tab.bounding_box(css(".view-tools, .skip"))
  buttons.y + buttons.height - tab.bounding_box(stage_canvas).y
}

// The camera that has pulled back to show the studio, with the lamp at a spot.
pub fn studio_camera(tab: BrowserTab, shown: Puzzle, spot: Spot) -> Camera {
  var played = Round(shown)
  played.place_lamp(spot)
  box = tab.bounding_box(stage_canvas)
  size = vec2(box.width, box.height)
  Camera(framing.shot_for(played, 1.0, size, headroom: headroom_of(tab)), size)
}

// Reads the whole pool of light, at places that are `step` centimeters apart on the poster, and
// compares it with rays traced through the pieces. It skips what's hidden from the camera.
pub fn expect_shadow_from(tab: BrowserTab, shown: Puzzle, spot: Spot, step: Int) {
  lens = studio_camera(tab, shown, spot)
  tracer = Tracer(shown.heap)
  in_front = Tracer(shown.heap + lamp_parts(lamp_at(spot)))
  var dark_places = List<Vec2<F64>>(), lit_count = 0
  for x in 0..=140 / step {
    for y in 0..=140 / step {
      // The rows are staggered, so that an upright limb can't fall between the columns.
      place = vec2(F64(x * step + y * 3 % step - 70), F64(y * step - 70))
      on_wall = wall_point(spot, place)
      if place.length() > 71.0 or on_wall.y < 2.0 { continue }
      if not in_front.is_clear(lens.eye, on_wall) { continue }
      is_shaded = tracer.is_shaded(spot, place, 0.6) else continue
      pixel = lens.project(on_wall)
      expect (tab.color_at(stage_canvas, pixel.x, pixel.y).r < 110) == is_shaded
      if is_shaded { dark_places.push(place) } else { lit_count += 1 }
    }
  }

  // Shadow was read at the height of the body, of the legs and of the mound. A high lamp throws
  // the mound's below the foot of the wall.
  expect dark_places.count(place => place.y > -20.0) >= 3
  expect dark_places.count(place => -52.0 < place.y <= -20.0) >= 1
  if spot.height <= 140 { expect dark_places.count(place => place.y <= -52.0) >= 3 }
  expect lit_count >= 30
}

test "the lamp shows the player's shadow, and then glides to the dancer's" {
  set_time_limit(120s)
  tab = open_show()
  shown = Puzzle(7, :rehearsal)
  guess = Spot { along: -170, height: 70 }
  light_from(tab, guess)
  wait(3s)
  expect reading(tab) == "The lamp is 170 cm left, 70 cm high."
  expect_shadow_from(tab, shown, guess, 5)

  wait(3s)
  expect reading(tab) != "The lamp is 170 cm left, 70 cm high."
  expect reading(tab) != "The lamp is 131 cm left, 108 cm high."

  wait(3s)
  expect reading(tab) == "The lamp is 131 cm left, 108 cm high."
  expect_shadow_from(tab, shown, Spot { along: -131, height: 108 }, 5)
}

test "the wall has each heap's own shadow, from the sculptor's spot and from a wrong one" {
  set_time_limit(120s)
  (show, width, height, sharpness) = each((21, 1280, 800, 1.0), (22, 390, 760, 3.0))
  tab = open_show(show: show)
  tab.resize(width, height, pixel_ratio: sharpness)
  wrong_spots = [(-200, 40), (200, 120), (-90, 130), (100, 50), (-160, 100)]
  for act in Act.all {
    shown = Puzzle(show, act)
    light_from(tab, rail.middle)
    tab.click("Skip")
    expect_shadow_from(tab, shown, shown.answer, 8)

    (along, up) = wrong_spots[Int(act)]
    place_lamp(tab, Spot.nearest(along, up))
    expect reading(tab) == "The lamp is {Spot.nearest(along, up).describe()}."
    expect_shadow_from(tab, shown, Spot.nearest(along, up), 8)
    if act is not :encore { tab.click("Next heap") }
  }
}
