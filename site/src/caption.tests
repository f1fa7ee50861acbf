import test_tabs { css, wait }
import vectors { vec2 }
import ./camera { Camera, Shot }
import ./cells
import ./helpers {
  click_at, cream_can, drag_heap, far_red_can, findings, guess, light_from, lone_pipe, near_red_can,
  open_show, place_lamp, reading, rehearsal_answer, try_and_go_on, whole_show,
}
import ./light { Light, position_of, wall_z }
import ./puzzle { Puzzle, ShowNumber }
import ./rail { Spot }
import ./ray_model { blocks }

with test_tabs

const answer = Spot { along: -131, height: 108 }
const near_miss = Spot { along: -111, height: 118 }

// The cells that are covered, missed and spilled, found by tracing a ray to each.
fn count_by_rays(spot: Spot) -> (Int, Int, Int) {
  played = Puzzle(7, :rehearsal)
  lamp = Light.at(spot)
  pairs = List.filled_by(cells.cell_count, cell => {
    place = cells.center_of(cell)
    is_dancer = played.dancer.strokes.any(stroke => stroke.covers(place))
    (is_dancer, played.heap.any(piece => blocks(piece, lamp.source, lamp.ray_point(place, wall_z))))
  })

  (
    pairs.count(it => it == (true, true)),
    pairs.count(it => it == (true, false)),
    pairs.count(it => it == (false, true)),
  )
}

test "the verdict and the key give the counts that tracing rays does" {
  set_time_limit(120s)
  (covered, missed, spilled) = count_by_rays(near_miss)
  (par_covered, _, par_spilled) = count_by_rays(answer)
  points = 100 * (covered - spilled) / (par_covered - par_spilled)
  expect 50 < points < 90

  tab = open_show()
  light_from(tab, near_miss)
  wait(3s)
  expect tab.texts(css(".points b")) == ["{points}"]
  expect tab.texts(css(".working")) == [
    "Your shadow covered {covered} cells of the dancer and spilled onto {spilled}, "
      + "which leaves {covered - spilled}. The sculptor's leaves {par_covered - par_spilled}.",
  ]
  expect tab.texts(css(".tally li"))
    == ["{covered} covered", "{missed} missed", "{spilled} spilled", "worth {points}"]
}

test "nothing is scored or pinned on the chart until the lamp is on" {
  tab = open_show()
  place_lamp(tab, answer)
  expect tab.count(css(".verdict, .tally, .pin")) == 0
  tab.click("Switch on the lamp")
  tab.click("Skip")
  expect tab.count(css(".verdict, .tally, .pin")) == 4
  expect tab.texts(css(".points b")) == ["100"] and tab.is_visible("As good as the sculptor's")
}

test "the wrong side earns nothing, and moving the lit lamp doesn't change that" {
  tab = open_show()
  light_from(tab, Spot { along: 131, height: 60 })
  tab.click("Skip")
  expect tab.texts(css(".worth")) == ["worth 100"]
  drag_heap(tab, 40.0, 0.0)
  expect reading(tab) == "The lamp is 121 cm left, 108 cm high."
  expect tab.texts(css(".points b")) == ["0"] and tab.has_text(css(".working"), "leaves nothing")
  expect tab.attribute(css(".miss"), "d") == "M131 126L-131 78"
  expect tab.attribute(css(".pin text", text: "yours"), "x") == "131"
  expect tab.attribute(css(".pin text", text: "sculptor's"), "x") == "-131"
}

test "the lamp can be sent between the two spots, and caught on the way" {
  tab = open_show()
  light_from(tab, near_miss)
  tab.click("Skip")
  tab.click("Yours")
  wait(2s)
  expect reading(tab) == "The lamp is 111 cm left, 118 cm high."
  tab.click("Sculptor's")
  wait(2s)
  expect reading(tab) == "The lamp is 131 cm left, 108 cm high."

  tab.click("Yours")
  place_lamp(tab, rail.middle)
  wait(2s)
  expect reading(tab) == "The lamp is in the middle, 105 cm high."
}

test "the verdict's heading follows the points" {
  set_time_limit(120s)
  (along, height, points, heading) = each(
    (110, 110, "85 points", "The very image"),
    (110, 111, "84 points", "A fine likeness"),
    (110, 75, "60 points", "A fine likeness"),
    (100, 75, "59 points", "A dancer, roughly"),
    (130, 75, "35 points", "A dancer, roughly"),
    (115, 60, "34 points", "Something is stirring"),
    (90, 40, "10 points", "Something is stirring"),
    (120, 50, "9 points", "Just a pile of junk"),
    (140, 60, "1 point", "Just a pile of junk"),
  )
  tab = open_show(show: 412)
  light_from(tab, Spot.nearest(along, height))
  tab.click("Skip")
  expect tab.texts(css(".points, .verdict h2")) == [points, heading]
}

test "the verdict says where the lamp stood, and leaves out a part that's zero" {
  (along, height, words) = each(
    (110, 116, "4 cm left of the sculptor's and 16 cm above it"),
    (200, 40, "86 cm right of the sculptor's and 60 cm below it"),
    (114, 99, "1 cm below the sculptor's"),
    (115, 100, "1 cm right of the sculptor's"),
    (114, 100, "on the sculptor's spot"),
  )
  tab = open_show(show: 412)
  light_from(tab, Spot.nearest(along, height))
  tab.click("Skip")
  expect findings(tab) == "Your lamp stood {words}."
  place_lamp(tab, rail.middle)
  expect findings(tab) == "Your lamp stood {words}."
}

test "the verdict names the pair that lines up, and nothing changes its words" {
  tab = open_show(show: 412)
  click_at(tab, [near_red_can, far_red_can, lone_pipe])
  place_lamp(tab, guess)
  expect not tab.screen().contains("line up")
  tab.click("Switch on the lamp")
  click_at(tab, [near_red_can])
  tab.click("Skip")
  words = "Your lamp stood 4 cm left of the sculptor's and 16 cm above it. Pieces 1 and 2 line up."
  expect tab.texts(css(".points b")) == ["77"] and findings(tab) == words

  click_at(tab, [near_red_can, far_red_can, (405.0, 267.0), (503.0, 306.0)])
  for key in ["e", "c", "r"] { tab.press(key) }
  place_lamp(tab, rail.middle)
  expect findings(tab) == words
}

test "the verdict speaks of pairs only if two or three pieces are chalked" {
  pixels = [near_red_can, far_red_can, cream_can, lone_pipe]
  (clicks, words) = each(
    ("0", ""),
    ("012", " Pieces 1 and 2 line up, as do 1 and 3, and 2 and 3."),
    ("03", " No pair of chalked pieces lines up."),
    ("3013", " Pieces 2 and 3 line up."),
  )
  tab = open_show(show: 412)
  click_at(tab, clicks.bytes.map(digit => pixels[digit - '0']))
  light_from(tab, rehearsal_answer)
  tab.click("Skip")
  expect findings(tab) == "Your lamp stood on the sculptor's spot.{words}"
}

expect name_pairs([(1, 3), (2, 3)]) == "Pieces 1 and 3 line up, as do 2 and 3."

test "the matinee's hint says where to look from, and what it means if the cans don't come level" {
  tab = open_show(show: 412)
  (width, height) = each((1280, 800), (390, 760))
  tab.resize(width, height)
  try_and_go_on(tab, [rail.middle])
  words = css(".hint p")
  expect tab.has_text(words, "From the middle of the rail, drag up and down until the red cans are")
  expect tab.has_text(words, "never come level, the lamp stands higher or lower than the view goes")

  box = tab.bounding_box(css(".hint"))
  expect box.x >= 0.0 and box.x + box.width <= F64(width)
  expect box.y >= 0.0 and box.y + box.height <= F64(height)
  expect not tab.overflows_horizontally(words)
  for other in tab.bounding_boxes(css(".page > header, .poster, .chart, .actions")) {
    expect not other.overlaps(box) and other.y + other.height <= F64(height)
  }
}

test "the last two acts' hints say that the view is narrower, and it is" {
  set_time_limit(120s)
  tab = open_show(show: 412)
  try_and_go_on(tab, whole_show[..2])
  for (heading, keys, viewpoint) in [
    ("Fourth act: a narrower view", ["d", "w"], "50 cm right, 130 cm high"),
    ("Last act: barely a glimpse", ["a", "s"], "40 cm left, 85 cm high"),
  ] {
    try_and_go_on(tab, [guess])
    expect tab.texts(css(".hint h2")) == [heading]
    for key in keys {
      for _ in 0..20 { tab.press(key) }
    }

    expect tab.is_visible("Your viewpoint is {viewpoint}.")
  }
}

// Follows the hint: the height at which the red cans pass level, as the view rises through its
// range. That's the first whole centimeter past it, or none if they never do.
fn level_height(shown: Puzzle, along: Int) -> Int? {
  [near, far] = shown.heap.filter(piece => piece.paint is :red) else panic("there are two red cans")
  reach = shown.act.peephole().half_height
  heights = List.filled_by(2 * reach + 1, i => rail.middle.height - reach + i)
  is_near_lower = heights.map(height => {
    lens = Camera(Shot.close_up(position_of(Spot { along, height })), vec2(800.0, 600.0))
    lens.project(near.center()).y > lens.project(far.center()).y
  })

  heights[try is_near_lower.find(not is_near_lower[0])]
}

test "from the middle of the rail, the matinee's hint is true of any show" (show: ShowNumber) {
  shown = Puzzle(show, :matinee)
  match level_height(shown, 0) {
    some(height) => expect (height - shown.answer.height).abs() <= 1
    none => expect (shown.answer.height - rail.middle.height).abs() >= shown.act.tilt
  }
}

expect level_height(Puzzle(412, :matinee), 0) is none
expect level_height(Puzzle(7, :matinee), 55) is some(98 | 99)
