import test_tabs { BrowserTab, css, open_blank_tab, role, wait }
import ./acts { Act }
import ./cells
import ./helpers {
  act_in_play, all_that_is_stored, chalked, click_at, far_red_can, findings, guess, leave_heap,
  light_from, lone_pipe, matinee_guess, near_red_can, open_show, place_lamp, reading, remember,
  scores, try_and_go_on,
}
import ./paint/chalk { chalk_around, piece_under }
import ./paint/lamp_view { expect_view_from, lamp_camera }
import ./puzzle { Puzzle, ShowNumber }
import ./rail { Spot }
import ./ray_model { Tracer }

with test_tabs

// These get the first `count` acts exactly, and stand the lamp on the wrong side for the rest.
fn right_at_first(count: Int, show: ShowNumber = 7) -> List<Spot> {
  Act.all.map(act => {
    answer = Puzzle(show, act).answer
    if Int(act) < count { answer } else { Spot { ..answer, along: -answer.along } }
  })
}

test "the curtain call lists each act, and offers a link to the same show" {
  tab = open_show()
  try_and_go_on(tab, right_at_first(3))
  expect tab.texts(css(".finale hgroup > *"))
    == ["Warm applause", "You scored 300 of 500 in show 7. Your best is 300."]
  expect tab.texts(css(".cameos figcaption"))
    == ["Rain Dance 100", "Soft Shoe 100", "Night Fever 100", "Waltz 0", "Pirouette 0"]

  tab.click("Copy a challenge")
  challenge = tab.copied() else ""
  expect challenge.starts_with("I scored 300 of 500") and challenge.ends_with("/?show=7")
}

test "the curtain call's heading follows the total" {
  set_time_limit(120s)
  [first, second, third, fourth] = [(114, 100), (159, 150), (138, 85), (131, 133)]
  miss = (0, 105)
  (tries, total, heading) = each(
    ([first, second, third, fourth, (-150, 100)], "425", "A standing ovation"),
    ([first, second, third, fourth, (-200, 70)], "424", "Bravo!"),
    ([first, second, third, (120, 60), miss], "325", "Bravo!"),
    ([first, second, third, (110, 65), miss], "324", "Warm applause"),
    ([first, second, miss, miss, miss], "200", "Warm applause"),
    ([(100, 110), second, miss, (110, 65), miss], "199", "Polite applause"),
    ([(100, 110), miss, miss, miss, miss], "75", "Polite applause"),
    ([(130, 110), miss, miss, miss, miss], "74", "A puzzled silence"),
  )
  tab = open_show(show: 412)
  try_and_go_on(tab, tries.map(((along, height)) => Spot.nearest(along, height)))
  expect tab.texts(css(".total b, .finale h2")) == [total, heading]
}

test "the best total outlasts its tab and a worse show, and a new show starts from nothing" {
  set_time_limit(120s)
  first = open_show()
  try_and_go_on(first, right_at_first(2))
  first.close()
  tab = open_show(show: 31)
  try_and_go_on(tab, right_at_first(1, show: 31))
  expect tab.texts(css(".finale hgroup p"))
    == ["You scored 100 of 500 in show 31. Your best is 200."]

  tab.click("Start a new show")
  expect tab.texts(css(".acts b, .total b")) == ["–", "–", "–", "–", "–", "0"]
  expect tab.is_disabled("Switch on the lamp") and not tab.address().contains("show")
}

// Of some cells that are well inside the waltzer, the percentage that are in shadow.
fn waltzer_covered(tab: BrowserTab) -> Int {
  cameo = role(:img, "The shadow for Waltz")
  scale = tab.bounding_box(cameo).width / 100.0
  is_dark = Puzzle(7, :gala).poster.is_dark
  var read = 0, covered = 0
  for cell in 51..2640 by 3 {
    if [-50, -1, 0, 1, 50].any(step => not is_dark[cell + step]) { continue }
    place = cells.center_of(cell)
    read += 1
    if tab.color_at(cameo, (place.x + 50.0) * scale, (54.0 - place.y) * scale).r < 110 {
      covered += 1
    }
  }

  100 * covered / read
}

test "the player's shadows gather into the sculptor's, and scatter again" {
  set_time_limit(120s)
  tab = open_show()
  try_and_go_on(tab, right_at_first(0))
  wait(1s)
  jumbled = waltzer_covered(tab)
  expect jumbled < 80
  tab.click("The sculptor's")
  wait(3s)
  expect waltzer_covered(tab) > 95
  tab.click("Your shadows")
  wait(3s)
  expect waltzer_covered(tab) == jumbled
}

fn expect_cameo_from(tab: BrowserTab, shown: Puzzle, spot: Spot) {
  cameo = role(:img, "The shadow for {shown.dancer.name}")
  scale = tab.bounding_box(cameo).width / 100.0
  tracer = Tracer(shown.heap)
  var dark_count = 0
  for cell in 0..cells.cell_count by 17 {
    place = cells.center_of(cell)
    is_shaded = tracer.is_shaded(spot, place, 0.6) else continue
    color = tab.color_at(cameo, (place.x + 50.0) * scale, (54.0 - place.y) * scale)
    expect (color.r < 110) == is_shaded
    if is_shaded { dark_count += 1 }
  }

  expect dark_count >= 8
}

// Each guess is wrong in its own way: in height alone, along the rail alone, or in both.
fn guess_for(shown: Puzzle) -> Spot {
  (right, up) = [(0, 30), (30, 0), (20, 20), (-20, 45), (-12, 12)][Int(shown.act)]
  Spot.nearest(
    shown.answer.along + right,
    shown.answer.height + (if shown.answer.height < 105 { up } else { -up }),
  )
}

test "the curtain call casts each shadow from the marked spot, wherever the lamp went afterward" {
  set_time_limit(120s)
  tab = open_show(show: 31)
  show = Act.all.map(act => Puzzle(31, act))
  for shown in show {
    light_from(tab, guess_for(shown))
    tab.click("Skip")
    place_lamp(tab, rail.middle)
    leave_heap(tab)
  }

  wait(1s)
  expect tab.texts(css(".cameos b")) == show.map(shown => "{shown.points_from(guess_for(shown))}")
  for shown in show { expect_cameo_from(tab, shown, guess_for(shown)) }

  tab.click("The sculptor's")
  wait(3s)
  for shown in show { expect_cameo_from(tab, shown, shown.answer) }
}

fn open_picture(tab: BrowserTab, act: Act) {
  tab.click("Look again at {Puzzle(412, act).dancer.name}")
  expect act_in_play(tab) == act.title
    and reading(tab) == "The lamp is {Puzzle(412, act).answer.describe()}."
  expect tab.texts(css(".views [aria-pressed=true]")) == ["Studio"]
  expect tab.texts(css(".actions button")) == ["Yours", "Sculptor's", "Curtain call"]
}

// The number that's on each of the pieces at these pixels of the opening view. It's read through
// the lamp, from the middle of the rail, where those pieces are apart.
fn numbers_on(tab: BrowserTab, act: Act, pixels: [(F64, F64)]) -> List<Int?> {
  tab.click("Through the lamp")
  place_lamp(tab, rail.middle)
  lens = lamp_camera(tab, rail.middle)
  pixels.map(pixel => chalk_around(tab, lens.outline_of(piece_under(pixel, act: act))))
}

test "a remembered show's pictures open its heaps, and looking again changes nothing" {
  set_time_limit(120s)
  first = open_show(show: 412)
  try_and_go_on(first, [guess, matinee_guess])
  pixels = [(634.0, 171.0), (509.0, 154.0), (433.0, 143.0)]
  click_at(first, pixels)
  expect chalked(first) == "Chalked: 1 rusty can, 2 mustard can, 3 copper pipe."
  try_and_go_on(first, [guess; 3])
  first.close()

  tab = open_show(show: 412)
  before = all_that_is_stored(tab)
  open_picture(tab, :premiere)
  expect tab.texts(css(".points b, .poster figcaption")) == ["51", "Cancan"]
  words = "Your lamp stood 28 cm left of the sculptor's and 31 cm above it. Pieces 1 and 2 line up."
  expect findings(tab) == words
  for key in ["l", "e", "c", "r"] { tab.press(key) }
  expect numbers_on(tab, :premiere, pixels) == [1, 2, 3] and findings(tab) == words

  // It's left while the lamp is gliding, and opens as it did before.
  tab.click("Yours")
  tab.click("Curtain call")
  open_picture(tab, :encore)
  expect findings(tab) == "Your lamp stood 286 cm right of the sculptor's and 21 cm below it."
  wait(3s)
  tab.press("v")
  expect_view_from(tab, Puzzle(412, :encore), Puzzle(412, :encore).answer)
  tab.click("Curtain call")
  open_picture(tab, :premiere)
  tab.click("Curtain call")

  expect scores(tab) == "77 81 51 63 0 272" and all_that_is_stored(tab) == before
  expect tab.is_visible("You scored 272 of 500 in show 412. Your best is 272.")
}

test "a picture opens with the chalk of the try that stands, which was another tab's" {
  set_time_limit(120s)
  (first, second) = (open_show(show: 412), open_show(show: 412))
  click_at(first, [near_red_can, far_red_can])
  click_at(second, [lone_pipe])
  for tab in [first, second] { light_from(tab, guess) }
  expect act_in_play(second) == "Matinee" and chalked(second) == ""

  try_and_go_on(second, [guess; 4])
  open_picture(second, :rehearsal)
  expect second.texts(css(".points b")) == ["77"]
  expect numbers_on(second, :rehearsal, [near_red_can, far_red_can, lone_pipe]) == [1, 2, none]

  // A new show starts from the inspection view, whatever was looked at last.
  second.click("Curtain call")
  second.click("Start a new show")
  expect second.is_visible("Your viewpoint is in the middle, 105 cm high.")
    and chalked(second) == ""
}

test "tries that were saved before there was chalk open with none" {
  set_time_limit(120s)
  tab = open_blank_tab()
  remember(tab, [guess, matinee_guess])
  tab.visit("/?show=412")
  expect act_in_play(tab) == "Premiere" and scores(tab) == "77 81 – – – 158"

  click_at(tab, [(634.0, 171.0), (509.0, 154.0)])
  try_and_go_on(tab, [guess; 3])
  tab.reload()
  open_picture(tab, :matinee)
  expect tab.texts(css(".points b")) == ["81"]
  expect findings(tab) == "Your lamp stood 9 cm left of the sculptor's and 10 cm below it."
  tab.click("Curtain call")
  tab.press_in("Look again at Cancan", "enter")
  expect findings(tab).ends_with("Pieces 1 and 2 line up.")
}
