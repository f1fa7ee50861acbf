import test_tabs { BrowserTab, css, role }
import ./helpers { chalked, findings, open_show, place_lamp, reading, stage_canvas }
import ./rail

with test_tabs

test "an act can be played with the keys alone" {
  tab = open_show()
  tab.press("l")
  expect not tab.is_visible("Skip")
  for key in ["a", "a", "a", "d", "w", "w", "s"] { tab.press(key) }
  expect tab.name_of(stage_canvas) == "The heap. Your viewpoint is 8 cm left, 109 cm high."

  tab.key_down("left")
  for _ in 0..33 { tab.key_repeat("left") }
  tab.key_up("left")
  for key in ["right", "right", "up", "up", "up", "up", "down"] { tab.press(key) }
  expect reading(tab) == "The lamp is 131 cm left, 108 cm high."

  tab.press("l")
  expect tab.is_visible("Skip")
  tab.press("escape")
  expect tab.texts(css(".points b")) == ["100"]
  tab.press("l")
  expect not tab.is_visible("Skip")
  tab.press("enter")
  expect tab.texts(css(".acts [aria-current]")) == ["Matinee –"]
}

test "the keys can bring the view level with the sculptor's lamp, as a drag can" {
  tab = open_show()
  for key in ["w", "shift+s"] { tab.press(key) }
  expect tab.name_of(stage_canvas) == "The heap. Your viewpoint is in the middle, 108 cm high."
}

// Presses a key that the help lists, and returns how far it moved a thing on the chart.
fn step_of(thing: Str, key: Str, tab: BrowserTab) -> (Int, Int) {
  before = place_of(thing, tab)
  tab.press(key)
  after = place_of(thing, tab)
  (after.0 - before.0, after.1 - before.1)
}

fn place_of(thing: Str, tab: BrowserTab) -> (Int, Int) {
  transform = tab.attribute(css(thing), "transform") else panic("it isn't on the chart")
  numbers = transform.replace("translate(", "").replace(")", "").words().list()
  [x, y] = numbers.filter_map(number => number.to_int()) else panic("it has no place")
  (x, y)
}

test "the keys reach every view and every spot, since each has a step of a centimeter each way" {
  tab = open_show()
  place_lamp(tab, rail.middle)
  thing = each(".eye", ".lamp")
  moves = commands.filter(command => command.id is not :switch_on)
  steps = moves.map(command => step_of(thing, command.keys, tab))
  for step in [(1, 0), (-1, 0), (0, 1), (0, -1)] { expect steps.has(step) }
}

// Steps with a key until the stage says that it has reached such a piece.
fn step_to(tab: BrowserTab, key: Str, name: Str) {
  for _ in 0..130 {
    tab.press(key)
    if tab.is_visible("At the {name}.") { return }
  }

  panic("the keys never reached it")
}

test "the keys step through the pieces, chalk them and rub them out" {
  set_time_limit(120s)
  tab = open_show(show: 412)
  tab.press("c")
  expect chalked(tab) == ""

  // The lone pipe is the farthest to the right. A key that's held chalks it once.
  tab.press("q")
  tab.key_down("c")
  tab.key_repeat("c")
  tab.key_up("c")
  step_to(tab, "q", "red can")
  tab.press("c")
  expect chalked(tab) == "Chalked: 1 rusty pipe, 2 red can."
  step_to(tab, "e", "rusty pipe")
  step_to(tab, "q", "red can")
  tab.press("c")
  expect chalked(tab) == "Chalked: 1 rusty pipe."
  tab.press("r")
  expect chalked(tab) == "" and tab.texts(css(".pointed")) == [""]
}

test "a hunch can be chalked and checked with the keys alone" {
  set_time_limit(120s)
  tab = open_show(show: 412)

  // Of the 129 pieces, the red cans are the 124th and the 29th, and the lone pipe is the last.
  for (key, steps) in [("q", 6), ("e", 34), ("q", 29)] {
    for _ in 0..steps { tab.press(key) }
    tab.press("c")
  }

  expect chalked(tab) == "Chalked: 1 red can, 2 red can, 3 rusty pipe."
  tab.key_down("right")
  for _ in 0..27 { tab.key_repeat("right") }
  tab.key_up("right")
  for key in ["right"] + List.filled(11, "up") + ["l", "escape"] { tab.press(key) }
  expect tab.texts(css(".points b")) == ["77"]
  expect findings(tab)
    == "Your lamp stood 4 cm left of the sculptor's and 16 cm above it. Pieces 1 and 2 line up."
}

test "the help lists the keys, which do nothing while it's open" {
  tab = open_show()
  tab.click(role(:button, "How to play"))
  expect tab.has_text(role(:dialog), "Raise the lamp")
  tab.press("up")
  tab.press("escape")
  expect tab.count(role(:dialog)) == 0
  expect reading(tab) == "Press on the chart to place the lamp."
}
