// Opening a link to a view, in the page.
import test_tabs { BrowserTab, css, open_blank_tab, open_tab, wait }
import ./acts { Act }
import ./helpers {
  act_in_play, all_that_is_stored, chosen_view, click_at, far_red_can, findings, guess, light_from,
  matinee_guess, near_red_can, open_show, place_lamp, played_before, reading, scores, stage_canvas,
  stage_colors, try_and_go_on, whole_show,
}
import ./paint/chalk { chalk_around, piece_under }
import ./paint/lamp_view { expect_view_from, lamp_camera }
import ./paint/scrap { expect_heap_seen_from }
import ./puzzle { Puzzle }
import ./rail { Spot }

with test_tabs

const corner = Spot { along: -200, height: 40 }
const corner_link = "/?show=412&heap=1&along=-200&height=40&view=lamp"
const encore_link = "/?show=412&heap=5&along=-170&height=130&view=lamp"

fn after_trying(spots: [Spot]) -> BrowserTab {
  tab = open_show(show: 412)
  try_and_go_on(tab, spots)
  tab
}

fn tally(tab: BrowserTab) -> Text { tab.texts(css(".tally li")).join(", ") }

test "a link opens its heap at once, with the try's verdict and chalk, and so does a reload" {
  set_time_limit(120s)
  first = open_show(show: 412)
  click_at(first, [near_red_can, far_red_can])
  light_from(first, guess)
  first.click("Skip")
  before = all_that_is_stored(first)

  tab = open_tab(corner_link)
  expect chosen_view(tab) == "Through the lamp" and not tab.is_visible("Skip")
  expect reading(tab) == "The lamp is 200 cm left, 40 cm high."
  expect tally(tab) == "302 covered, 134 missed, 975 spilled, worth 0"
  expect tab.texts(css(".points b, .pin text")) == ["77", "yours", "sculptor's"]
  expect findings(tab)
    == "Your lamp stood 4 cm left of the sculptor's and 16 cm above it. Pieces 1 and 2 line up."
  lens = lamp_camera(tab, corner)
  cans = [near_red_can, far_red_can].map(pixel => lens.outline_of(piece_under(pixel)))
  expect cans.map(can => chalk_around(tab, can)) == [1, 2]

  tab.set_frame_rate(5)
  tab.click("Yours")
  wait(3s)
  tab.click("Studio")
  expect reading(tab) == "The lamp is 110 cm right, 116 cm high." and tab.address() == corner_link
  tab.reload()
  expect chosen_view(tab) == "Through the lamp"
  expect reading(tab) == "The lamp is 200 cm left, 40 cm high."
  expect all_that_is_stored(tab) == before
}

test "in a show that's under way, the next heap is where the player left off" {
  set_time_limit(120s)
  after_trying([guess, matinee_guess]).close()
  tab = open_show(show: 7)
  tab.visit("/?view=studio&height=90&along=130&heap=1&show=412")
  expect act_in_play(tab) == "Rehearsal" and chosen_view(tab) == "Studio"
  expect reading(tab) == "The lamp is 130 cm right, 90 cm high."
    and tally(tab).ends_with("worth 56")
  expect tab.texts(css(".points b, .total")) == ["Total 158", "77"]
  expect tab.is_focused("Next heap")

  tab.click("Next heap")
  for _ in 0..2 {
    expect act_in_play(tab) == "Premiere" and tab.address() == "/?show=412"
    expect tab.count(css(".lamp, .verdict, .tally, .pin, .views, .toast")) == 0
    expect_heap_seen_from(tab, Puzzle(412, :premiere).heap, rail.middle)
    tab.reload()
  }

  // The plain link took no step of its own.
  tab.back()
  expect tab.address() == "/?show=7"
}

test "a link's studio is the one that the reveal ends in" {
  first = open_show(show: 412)
  light_from(first, guess)
  first.click("Skip")
  place_lamp(first, matinee_guess)
  tab = open_tab("/?show=412&heap=1&along=150&height=140&view=studio")
  expect stage_colors(tab) == stage_colors(first)

  // The first line is the address.
  expect tab.screen().lines()[1..] == first.screen().lines()[1..]
}

test "a link into a finished show leads on to its curtain call, and changes nothing" {
  set_time_limit(120s)
  tab = after_trying(whole_show)
  before = all_that_is_stored(tab)
  tab.visit(encore_link)
  expect_view_from(tab, Puzzle(412, :encore), Spot { along: -170, height: 130 })
  expect tally(tab) == "400 covered, 14 missed, 68 spilled, worth 87"
  expect tab.texts(css(".points b, .poster figcaption")) == ["0", "Night Fever"]

  shown = tab.screen()
  for key in ["l", "e", "c", "r", "escape"] { tab.press(key) }
  wait(3s)
  expect tab.screen() == shown

  tab.click("Curtain call")
  expect tab.texts(css(".finale hgroup p"))
    == ["You scored 272 of 500 in show 412. Your best is 272.", played_before]
  expect tab.address() == "/?show=412" and all_that_is_stored(tab) == before
}

test "a link with a wrong part opens as the plain link does" {
  set_time_limit(120s)
  tab = after_trying(whole_show)
  for (part, wrong) in [
    ("heap=5", "heap=0"),
    ("heap=5", "heap=6"),
    ("along=-170", "along=201"),
    ("along=-170", "along=1.5"),
    ("height=130", "height=39"),
    ("view=lamp", "view=wall"),
    ("&height=130", ""),
  ] {
    tab.visit(encore_link.replace(part, wrong))
    expect tab.is_visible("You scored 272 of 500 in show 412. Your best is 272.")
    expect tab.count(css(".toast")) == 0
  }

  tab.visit(encore_link.replace("show=412", "show=0"))
  expect act_in_play(tab) == "Rehearsal" and scores(tab) == "– – – – – 0"
  expect tab.count(css(".lamp, .verdict, .toast")) == 0
}

test "a link to an untried heap gives nothing away, and opens once that heap has been tried" {
  set_time_limit(120s)
  (tried_count, act) = each((0, Act.rehearsal), (0, Act.encore), (2, Act.premiere))
  tab = after_trying(whole_show[..tried_count])
  before = all_that_is_stored(tab)
  answer = Puzzle(412, act).answer
  address = "/?show=412&heap={Int(act) + 1}&along={answer.along}&height={answer.height}&view=lamp"
  tab.visit(address)

  due = Act.all[tried_count]
  expect act_in_play(tab) == due.title and tab.address() == "/?show=412"
  expect tab.count(css(".lamp, .verdict, .tally, .pin, .views")) == 0
  expect_heap_seen_from(tab, Puzzle(412, due).heap, rail.middle)
  expect tab.has_text(css(".toast"), "You haven't tried the {act.name}'s heap yet.")
  expect all_that_is_stored(tab) == before

  try_and_go_on(tab, whole_show[tried_count..=Int(act)])
  tab.visit(address)
  expect_view_from(tab, Puzzle(412, act), answer)
  expect tab.count(css(".toast")) == 0
}

test "a tab that a link opened catches up with another's tries as it leaves that heap" {
  playing = after_trying([guess])
  tab = open_tab(corner_link)
  light_from(playing, matinee_guess)
  tab.click("Next heap")
  expect act_in_play(tab) == "Premiere" and scores(tab) == "77 81 – – – 158"
  expect tab.address() == "/?show=412"
}

test "a link's stage is in sight, however short the window" {
  after_trying([guess]).close()
  (width, height) = each((320, 454), (568, 320))
  tab = open_blank_tab()
  tab.resize(width, height)
  tab.visit(corner_link)
  wait(1s)
  box = tab.bounding_box(stage_canvas)
  expect tab.is_focused("Next heap") and box.y > -1.0 and box.y + box.height < F64(height) + 1.0
}
