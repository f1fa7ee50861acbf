import test_tabs { BrowserTab, css, open_tab, wait }
import ./camera { Camera }
import ./framing
import ./helpers {
  chalked, click_at, cream_can, drag_heap, far_red_can, light_from, lone_pipe, near_red_can,
  open_show, place_lamp, reading, stage_canvas, try_and_go_on,
}
import ./light { Light }
import ./puzzle { Puzzle }
import ./rail { Spot }
import ./round { Round }

with test_tabs

test "dragging turns the heap, but only as far as the peephole allows" {
  tab = open_show()
  expect tab.name_of(stage_canvas) == "The heap. Your viewpoint is in the middle, 105 cm high."
  drag_heap(tab, 390.0, 290.0)
  drag_heap(tab, 390.0, 290.0)
  expect tab.name_of(stage_canvas) == "The heap. Your viewpoint is 65 cm left, 140 cm high."
}

test "the viewpoint is written out until the lamp is switched on" {
  tab = open_show()
  expect tab.is_visible("Your viewpoint is in the middle, 105 cm high.")
  for key in ["a", "shift+w"] { tab.press(key) }
  expect tab.is_visible("Your viewpoint is 4 cm left, 106 cm high.")
  light_from(tab, rail.middle)
  expect tab.count(css(".viewpoint")) == 0
}

test "a drag that's interrupted lets go of the heap" {
  tab = open_show()
  tab.finger_down(stage_canvas, 400.0, 300.0)
  tab.finger_move(stage_canvas, 340.0, 300.0)
  turned = tab.name_of(stage_canvas)
  expect turned.contains("cm right")
  tab.cancel_touch()
  tab.point_at(stage_canvas, 100.0, 100.0)
  expect tab.name_of(stage_canvas) == turned
}

fn camera_for(tab: BrowserTab, played: Round, pulled_back: F64) -> Camera {
  box = tab.bounding_box(stage_canvas)
  size = vec2(box.width, box.height)
  Camera(framing.shot_for(played, pulled_back, size), size)
}

test "the stage shows the heap's own pieces, and turns them with the view" {
  tab = open_show()
  var played = Round(Puzzle(7, :rehearsal))
  near_sight = played.puzzle.heap.first_where(piece => piece.paint is :red) else panic("no sights")
  for (drag, along) in [(0.0, 0), (390.0, -65)] {
    drag_heap(tab, drag, 0.0)
    played.look_from(along, 105)
    pixel = camera_for(tab, played, 0.0).project(near_sight.center())
    color = tab.color_at(stage_canvas, pixel.x, pixel.y)
    expect color.r > 120 and color.r > 2 * color.g
  }
}

test "the wall stays dark until the lamp is switched on, even if it's on the right spot" {
  tab = open_show()
  place_lamp(tab, Spot { along: -131, height: 108 })
  wait(2s)
  for x in 20..880 by 40 { expect tab.color_at(stage_canvas, F64(x), 30.0).r < 70 }
  expect tab.color_at(stage_canvas, 760.0, 280.0).r < 70

  tab.click("Switch on the lamp")
  wait(3s)
  expect tab.color_at(stage_canvas, 760.0, 220.0).r > 200
}

test "neither the lamp nor the heap can be moved during the reveal, but it can be skipped" {
  tab = open_show()
  expect tab.is_disabled("Switch on the lamp")
  light_from(tab, Spot { along: 100, height: 60 })
  place_lamp(tab, rail.middle)
  drag_heap(tab, 200.0, 0.0)
  expect reading(tab) == "The lamp is 100 cm right, 60 cm high."

  tab.click("Skip")
  expect reading(tab) == "The lamp is 131 cm left, 108 cm high."
  place_lamp(tab, rail.middle)
  wait(10s)
  expect reading(tab) == "The lamp is in the middle, 105 cm high."
}

test "the next act's whole heap is shown from close up" {
  tab = open_show()
  try_and_go_on(tab, [rail.middle])
  played = Round(Puzzle(7, :matinee))
  lens = camera_for(tab, played, 0.0)
  bottom = tab.bounding_box(stage_canvas).height - 1.0
  pixels = played.puzzle.heap.map(piece => lens.project(piece.center())).filter(at => at.y < bottom)

  // The wall's red is 26. A few pieces are as dark as that, where the mouth of a pipe shows.
  expect pixels.count(at => tab.color_at(stage_canvas, at.x, at.y).r > 32) * 100 > pixels.size * 90
}

test "the dashed line and the lamp are drawn where the player put the lamp" {
  tab = open_show()
  guess = Spot { along: 140, height: 160 }
  var played = Round(Puzzle(7, :rehearsal))
  played.place_lamp(guess)
  source = Light.at(guess).source
  place_lamp(tab, guess)
  close_up = camera_for(tab, played, 0.0)
  on_line =
    List.filled_by(40, i => close_up.project(light.heap_center.mix(source, 0.3 + F64(i) * 0.002)))
  expect on_line.count(pixel => tab.color_at(stage_canvas, pixel.x, pixel.y).r > 110) > 10

  tab.click("Switch on the lamp")
  wait(3s)
  housing = camera_for(tab, played, 1.0).project(light.heap_center.mix(source, 1.07))
  teal = tab.color_at(stage_canvas, housing.x, housing.y)
  expect teal.g > teal.r + 20 and teal.g > 55
}

const opening_view = "Your viewpoint is in the middle, 105 cm high."
const used_up = "Only three pieces can be chalked. Rub one out first."

test "three pieces take the lowest free numbers, and a fourth is refused" {
  tab = open_show(show: 412)
  expect tab.is_disabled("Rub out")
  click_at(tab, [near_red_can, far_red_can, lone_pipe])
  expect chalked(tab) == "Chalked: 1 red can, 2 red can, 3 rusty pipe."
  expect tab.is_visible(opening_view) and not tab.is_visible(used_up)

  click_at(tab, [cream_can, cream_can])
  expect chalked(tab) == "Chalked: 1 red can, 2 red can, 3 rusty pipe."
  expect tab.count(css(".toast"), showing: used_up) == 1

  click_at(tab, [near_red_can, cream_can])
  expect chalked(tab) == "Chalked: 1 cream can, 2 red can, 3 rusty pipe."
  tab.click("Rub out")
  expect chalked(tab) == ""

  // The button had the focus when it was disabled, and the keys still work.
  tab.press("d")
  expect tab.is_visible("Your viewpoint is 4 cm right, 105 cm high.")
}

test "a click may miss a little or slip a little, but a drag never chalks" {
  tab = open_show(show: 412)
  click_at(tab, [(730.0, 148.0)])
  expect chalked(tab) == ""
  click_at(tab, [(712.0, 148.0)])
  expect chalked(tab) == "Chalked: 1 rusty pipe."

  tab.point_at(stage_canvas, 580.0, 137.0)
  tab.pointer_down()
  tab.point_at(stage_canvas, 584.0, 137.0)
  tab.pointer_up()
  expect chalked(tab) == "Chalked: 1 rusty pipe, 2 red can." and tab.is_visible(opening_view)

  tab.point_at(stage_canvas, 415.0, 130.0)
  tab.pointer_down()
  tab.point_at(stage_canvas, 355.0, 130.0)
  expect tab.is_visible("Your viewpoint is 15 cm right, 105 cm high.")
  tab.point_at(stage_canvas, 415.0, 130.0)
  tab.pointer_up()
  expect chalked(tab) == "Chalked: 1 rusty pipe, 2 red can." and tab.is_visible(opening_view)
}

test "for a mouse and a finger alike, a press is a tap up to 6 pixels and a drag beyond" {
  (is_finger, slip) = (each(false, true), each(6.0, 7.0))
  tab = open_show(show: 412)
  if is_finger {
    tab.finger_down(stage_canvas, 580.0, 137.0)
    tab.finger_move(stage_canvas, 580.0 + slip, 137.0)
    tab.finger_up()
  } else {
    tab.point_at(stage_canvas, 580.0, 137.0)
    tab.pointer_down()
    tab.point_at(stage_canvas, 580.0 + slip, 137.0)
    tab.pointer_up()
  }

  expect chalked(tab) == (if slip == 6.0 { "Chalked: 1 red can." } else { "" })
  expect tab.is_visible(opening_view) == (slip == 6.0)
}

test "two fingers, a touch that's interrupted and the right button chalk nothing" {
  tab = open_show(show: 412)
  tab.finger_down(stage_canvas, 580.0, 137.0)
  tab.finger_down(stage_canvas, 415.0, 130.0, finger: 2)
  for finger in [2, 1] { tab.finger_up(finger: finger) }

  tab.finger_down(stage_canvas, 688.0, 141.0)
  tab.cancel_touch()
  tab.right_click(stage_canvas)
  expect chalked(tab) == ""
  tab.tap(stage_canvas)
  expect chalked(tab) != ""
}
