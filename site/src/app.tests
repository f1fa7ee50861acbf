import test_tabs { open_tab }
import ./helpers { drag_heap, studio }

with test_tabs

test "dragging turns the heap, but only as far as the peephole allows" {
  tab = open_tab("/")
  expect tab.name_of(studio) == "The heap. Your viewpoint is in the middle, 105 cm high."
  drag_heap(tab, 390.0, 290.0)
  drag_heap(tab, 390.0, 290.0)
  expect tab.name_of(studio) == "The heap. Your viewpoint is 65 cm left, 140 cm high."
}

test "a drag that's interrupted lets go of the heap" {
  tab = open_tab("/")
  tab.finger_down(studio, 400.0, 300.0)
  tab.finger_move(studio, 340.0, 300.0)
  turned = tab.name_of(studio)
  expect turned.contains("cm right")
  tab.cancel_touch()
  tab.point_at(studio, 100.0, 100.0)
  expect tab.name_of(studio) == turned
}
