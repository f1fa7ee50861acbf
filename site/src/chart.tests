import test_tabs { css, open_tab }
import ./helpers { drag_heap, open_show, place_lamp, point_at_spot, rail_chart, reading }

with test_tabs

test "the lamp goes where the chart is pressed, and stays when the pointer moves on" {
  tab = open_show()
  expect reading(tab) == "Press on the chart to place the lamp."
  place_lamp(tab, Spot { along: -120, height: 60 })
  point_at_spot(tab, Spot { along: 50, height: 150 })
  expect reading(tab) == "The lamp is 120 cm left, 60 cm high."
  expect tab.attribute(css(".lamp"), "transform") == "translate(-120 126)"
}

test "a lamp that's dragged off the chart stops at the end of the rail" {
  tab = open_show()
  point_at_spot(tab, rail.middle)
  tab.pointer_down()
  tab.point_at(rail_chart, 225.0, -40.0)
  tab.pointer_up()
  expect reading(tab) == "The lamp is 200 cm right, 170 cm high."
}

test "a touch that's interrupted lets go of the lamp" {
  tab = open_show()
  tab.finger_down(rail_chart, 10.0, 86.0)
  tab.finger_move(rail_chart, 100.0, 86.0)
  tab.cancel_touch()
  point_at_spot(tab, rail.middle)
  expect reading(tab) == "The lamp is 100 cm right, 100 cm high."
}

test "the lamp doesn't follow a mouse whose release was never reported" {
  tab = open_show()
  point_at_spot(tab, Spot { along: 110, height: 116 })
  tab.pointer_down()

  // This is a move to the middle of the chart, with no button down.
  tab.fire_event(rail_chart, "pointermove")
  expect reading(tab) == "The lamp is 110 cm right, 116 cm high."
}

test "the chart's eye follows the view" {
  tab = open_show()
  expect tab.attribute(css(".eye"), "transform") == "translate(0 81)"
  drag_heap(tab, -390.0, -290.0)
  expect tab.attribute(css(".eye"), "transform") == "translate(65 116)"
}
