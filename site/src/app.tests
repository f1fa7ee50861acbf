import test_tabs { BrowserTab, css, open_blank_tab, open_tab, wait }
import ./helpers {
  drag_heap, expect_all_in_sight, light_from, open_show, place_lamp, rail_chart, reading, remember,
  stage_canvas,
}
import ./rail { Spot }

with test_tabs

const first_answer = Spot { along: -131, height: 108 }

test "the next act starts afresh, with its own poster and a narrower view" {
  tab = open_show()
  drag_heap(tab, 100.0, 0.0)
  light_from(tab, first_answer)
  expect tab.is_disabled("Next heap")
  wait(5s)
  expect tab.is_focused("Next heap")
  tab.double_click("Next heap")

  expect tab.texts(css(".acts [aria-current]")) == ["Matinee –"]
  expect tab.texts(css(".poster figcaption")) == ["Soft Shoe"]
  expect tab.name_of(stage_canvas) == "The heap. Your viewpoint is in the middle, 105 cm high."
  expect tab.attribute(css(".peephole rect"), "width") == "110"
  expect tab.is_disabled("Switch on the lamp") and tab.count(css(".verdict, .tally, .pin")) == 0
}

test "an act counts once, even if its reveal is skipped after the points are shown" {
  tab = open_show()
  place_lamp(tab, first_answer)
  tab.double_click("Switch on the lamp")
  expect tab.texts(css(".total")) == ["Total 0"]
  wait(3s)
  expect tab.texts(css(".total")) == ["Total 100"]
  tab.click("Skip")
  expect tab.texts(css(".total")) == ["Total 100"]
  expect tab.texts(css(".acts b")) == ["100", "–", "–", "–", "–"]
}

test "a lamp that's still gliding doesn't carry over into the next act" {
  tab = open_show()
  light_from(tab, Spot { along: 150, height: 60 })
  tab.click("Skip")
  tab.click("Yours")
  tab.click("Next heap")
  wait(3s)
  expect reading(tab) == "Press on the chart to place the lamp."
}

test "an address with no real show in it gets one at random" {
  tab = open_tab(each("/", "/?show=0", "/?show=100000", "/?show=waltz"))
  expect tab.texts(css(".acts [aria-current]")) == ["Rehearsal –"]
}

test "a small screen shows the heap, the poster and the controls at once" {
  tab = open_show()
  (width, height) = each((390, 760), (844, 390), (820, 1100))
  tab.resize(width, height)
  light_from(tab, Spot { along: -100, height: 120 })
  tab.click("Skip")
  expect not tab.overflows_horizontally(css("html, .page > header, .tally"))
  boxes = tab.bounding_boxes(css("#stage, .poster, .caption, .chart, .actions"))
  for i, box in boxes {
    expect box.y + box.height <= F64(height)
    expect not boxes[..i].any(other => other.overlaps(box))
  }
}

test "chalk's notice and the longest verdict fit a desktop, and a phone either way up" {
  set_time_limit(120s)
  (width, height) = each((1280, 800), (390, 760), (844, 390))
  tab = open_blank_tab()
  tab.resize(width, height)

  // The first heap has three pairs that line up, and a try that's far out both ways.
  remember(tab, [Spot { along: -200, height: 170 }, rail.middle], holders: "[15,16,17]")
  tab.visit("/?show=412")
  tab.set_frame_rate(5)
  expect tab.has_text(css(".hint"), "Click or tap a piece to chalk it")
  for _ in 0..4 {
    for key in ["e", "c"] { tab.press(key) }
  }

  controls = ".page > header, .poster, .chart, .readings, .actions"
  expect_all_in_sight(tab, "{controls}, .viewpoint, .hint", width, height)
  expect tab.count(css(".toast")) == 1
  wait(1s)
  expect_all_in_sight(tab, ".actions, .viewpoint, .toast", width, height)

  for _ in 0..3 {
    for key in ["up", "l", "escape", "enter"] { tab.press(key) }
  }

  tab.click("Look again at Charleston")
  expect tab.has_text(css(".verdict"), "1 and 2 line up, as do 1 and 3, and 2 and 3.")
  expect_all_in_sight(tab, "{controls}, .view-tools > *, .verdict", width, height)
}

test "on a short phone, the dancer isn't scrolled off the screen as it gathers" {
  tab = open_show()
  tab.resize(375, 553)
  light_from(tab, Spot { along: -100, height: 120 })
  wait(5s)
  expect tab.bounding_box(stage_canvas).y >= 0.0
}

// The page scrolls by whole pixels, so a fraction of one may be cut off.
fn expect_stage_in_sight(tab: BrowserTab, window_height: Int) {
  box = tab.bounding_box(stage_canvas)
  shown = min(box.y + box.height, F64(window_height)) - max(box.y, 0.0)
  expect shown > min(box.height, F64(window_height)) - 1.0
}

test "whatever a button starts on the stage is in sight, however short the window" {
  set_time_limit(120s)
  (width, height) = each((320, 454), (375, 553), (568, 320), (844, 300), (1280, 520))
  tab = open_show()
  tab.resize(width, height)
  light_from(tab, Spot { along: -100, height: 120 })
  for delay in [0s, 3s, 2s, 3s] {
    wait(delay)
    expect_stage_in_sight(tab, height)
  }

  expect tab.is_focused("Next heap")
  for button in ["Yours", "Sculptor's", "Next heap"] {
    tab.click(button)
    expect_stage_in_sight(tab, height)
  }

  for button in ["Next heap", "Next heap", "Next heap", "Curtain call"] {
    light_from(tab, rail.middle)
    tab.click("Skip")
    expect_stage_in_sight(tab, height)
    tab.click(button)
  }

  tab.click("Start a new show")
  expect_stage_in_sight(tab, height)
}

test "the sound stays off after a reload" {
  tab = open_show()
  light_from(tab, first_answer)
  wait(2s)
  tab.click("Turn the sound off")
  tab.reload()
  tab.click("Turn the sound on")
  expect tab.is_visible("Turn the sound off")
}

test "with reduced motion, the camera cuts to the wide shot" {
  tab = open_show()
  is_reduced = each(false, true)
  tab.set_reduced_motion(is_reduced)
  light_from(tab, first_answer)
  wait(1s)
  expect tab.is_visible(css(".verdict")) == is_reduced
}

test "a reveal waits while its tab is hidden" {
  tab = open_show()
  light_from(tab, Spot { along: 100, height: 60 })
  tab.hide()
  wait(1m)
  tab.show()
  wait(3s)
  expect reading(tab) == "The lamp is 100 cm right, 60 cm high." and tab.is_visible(css(".verdict"))
}

test "nothing that a person does at random breaks the page" {
  set_time_limit(120s)
  open_show().run_random_steps(60)
}

test "a mouse with no button down moves nothing, wherever it was last pressed" {
  set_time_limit(120s)
  (pressed, is_lit) = (each(stage_canvas, rail_chart), each(false, true))
  tab = open_show()
  if is_lit {
    light_from(tab, first_answer)
    tab.click("Skip")
  }

  // No release follows this press.
  tab.fire_event(pressed, "pointerdown")
  before = tab.screen()
  for target in [pressed, stage_canvas, rail_chart] {
    for (x, y) in [(20.0, 141.0), (150.0, 60.0)] {
      tab.point_at(target, x, y)
      expect tab.screen() == before
    }
  }

  // Nor does a later drag pick it up again, unless that begins there.
  tab.hover(css(".poster"))
  tab.pointer_down()
  for x in [40.0, 120.0] { tab.point_at(pressed, x, 100.0) }
  tab.pointer_up()
  expect tab.screen() == before

  tab.pointer_down()
  tab.point_at(pressed, 40.0, 100.0)
  tab.pointer_up()
  expect tab.screen() != before
}
