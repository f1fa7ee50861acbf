import test_tabs { css, open_tab }
import ./helpers {
  drag_heap, light_from, open_show, place_lamp, point_at_spot, rail_chart, reading,
}

with test_tabs

test "the lamp goes where the chart is pressed, and stays when the pointer moves on" {
  tab = open_show()
  expect reading(tab) == "Press on the chart to place the lamp."
  place_lamp(tab, Spot { along: -120, height: 60 })
  point_at_spot(tab, Spot { along: 50, height: 150 })
  expect reading(tab) == "The lamp is 120 cm left, 60 cm high."
  expect tab.attribute(css(".lamp"), "transform") == "translate(-120 126)"
}

test "a lamp that's dragged off the chart stops at the end of the rail" {
  tab = open_show()
  point_at_spot(tab, rail.middle)
  tab.pointer_down()
  tab.point_at(rail_chart, 225.0, -40.0)
  tab.pointer_up()
  expect reading(tab) == "The lamp is 200 cm right, 170 cm high."
}

test "a touch that's interrupted lets go of the lamp" {
  tab = open_show()
  tab.finger_down(rail_chart, 10.0, 86.0)
  tab.finger_move(rail_chart, 100.0, 86.0)
  tab.cancel_touch()
  point_at_spot(tab, rail.middle)
  expect reading(tab) == "The lamp is 100 cm right, 100 cm high."
}

test "the lamp doesn't follow a mouse whose release was never reported" {
  tab = open_show()
  point_at_spot(tab, Spot { along: 110, height: 116 })
  tab.pointer_down()

  // This is a move to the middle of the chart, with no button down.
  tab.fire_event(rail_chart, "pointermove")
  expect reading(tab) == "The lamp is 110 cm right, 116 cm high."
}

test "the chart's eye follows the view" {
  tab = open_show()
  expect tab.attribute(css(".eye"), "transform") == "translate(0 81)"
  drag_heap(tab, -390.0, -290.0)
  expect tab.attribute(css(".eye"), "transform") == "translate(65 116)"
}

test "each number for height is level with a lamp that's so high" {
  tab = open_show()
  expect tab.texts(css(".level")) == ["55", "105", "155"]
  for i, level in [55, 105, 155] {
    place_lamp(tab, Spot.nearest(-200, level))
    number = tab.bounding_boxes(css(".level"))[i]
    head = tab.bounding_boxes(css(".lamp circle"))[0]
    expect (number.y + number.height / 2.0 - head.y - head.height / 2.0).abs() < 2.0
    expect number.x >= tab.bounding_box(rail_chart).x - 1.0 and not number.overlaps(head)
  }
}

test "the pins' labels keep clear of the lamp, wherever it goes" {
  set_time_limit(120s)
  (along, level) = each((110, 116), (114, 100), (200, 40), (-200, 170), (-200, 80))
  tab = open_show(show: 412)
  light_from(tab, Spot.nearest(along, level))
  tab.click("Skip")
  whole = tab.bounding_box(rail_chart)
  for (x, y) in [(114, 100), (along, level), (along - 20, 170), (along + 20, 170), (140, 150)] {
    place_lamp(tab, Spot.nearest(x, y))
    for label in tab.bounding_boxes(css(".pin text")) {
      expect not tab.bounding_boxes(css(".lamp > *, .level")).any(part => part.overlaps(label))
      expect whole.x <= label.x and label.x + label.width <= whole.x + whole.width
    }
  }
}
