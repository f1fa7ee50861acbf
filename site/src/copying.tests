// Copying a link to a view, in the page. site/test/links.mjs has a browser that refuses to.
import test_tabs { BrowserTab, css, open_blank_tab, open_tab, wait }
import ./helpers {
  all_that_is_stored, click_at, expect_all_in_sight, far_red_can, guess, light_from, near_red_can,
  open_show, place_lamp, reading, scores, try_and_go_on, whole_show,
}
import ./rail { Spot }

with test_tabs

const button = "Copy this view"

// The link that the button copies, from its path on.
fn copied_link(tab: BrowserTab) -> Text {
  tab.click(button)
  address = tab.copied() else panic("nothing was copied")
  address.strip_prefix("https://page.test") else panic("it isn't the page's whole address")
}

test "once the reveal is over, the button copies the view, and leaves the address alone" {
  tab = open_show(show: 412)
  click_at(tab, [near_red_can, far_red_can])
  expect not tab.is_visible(button)
  light_from(tab, guess)
  before = all_that_is_stored(tab)
  for delay in [0s, 2s, 2.6s] {
    wait(delay)
    expect tab.is_visible("Skip") and not tab.is_visible(button)
  }

  wait(3s)
  expect copied_link(tab) == "/?show=412&heap=1&along=114&height=100&view=studio"
  tab.click("Through the lamp")
  place_lamp(tab, Spot { along: -200, height: 40 })
  expect copied_link(tab) == "/?show=412&heap=1&along=-200&height=40&view=lamp"
  expect tab.count(css(".toast")) == 1 and tab.is_visible("Copied a link to this view.")
  expect tab.address() == "/?show=412" and all_that_is_stored(tab) == before
  expect scores(tab) == "77 – – – – 77"

  tab.click("Next heap")
  expect not tab.is_visible(button)
}

test "a picture's view is copied, with the spot that the panel reads, even during a glide" {
  set_time_limit(120s)
  first = open_show(show: 412)
  try_and_go_on(first, whole_show)
  first.click("Look again at Rain Dance")
  place_lamp(first, Spot { along: 200, height: 170 })
  address = copied_link(first)
  expect address == "/?show=412&heap=2&along=200&height=170&view=studio"

  tab = open_tab(address)
  expect tab.texts(css(".points b, .worth")) == ["81", "worth 6"]
  tab.click("Yours")
  wait(450ms)
  at_the_press = reading(tab)
  midway = copied_link(tab)
  expect midway != address and tab.address() == address
  wait(2s)
  expect reading(tab) == "The lamp is 150 cm right, 140 cm high." and reading(tab) != at_the_press
  expect reading(open_tab(midway)) == at_the_press
}

test "the keys reach the button, and it keeps the focus" {
  tab = open_show(show: 412)
  light_from(tab, guess)
  tab.press("escape")
  for _ in 0..3 { tab.press("shift+tab") }
  expect tab.is_focused(button)
  tab.press("v")
  tab.press(each("enter", "space"))
  expect (tab.copied() else "").ends_with("/?show=412&heap=1&along=114&height=100&view=lamp")
  expect tab.is_focused(button)
}

test "the button fits beside the switch, clear of its notice and of where Skip was" {
  set_time_limit(120s)

  // In the last two, there's no room beside the switch.
  (width, height) = each((1280, 800), (390, 760), (844, 390), (740, 600), (320, 454))
  tab = open_blank_tab()
  if each(false, true) { tab.add_touch_screen() }
  tab.resize(width, height)
  tab.visit("/?show=412")
  light_from(tab, guess)
  skip = tab.bounding_box("Skip")
  tab.click("Skip")
  (views, box) = (tab.bounding_box(css(".views")), tab.bounding_box(button))
  is_roomy = width is 1280 | 390 | 844
  expect (box.y == views.y) == is_roomy and not box.overlaps(skip)

  tab.click(button)
  wait(1s)
  expect tab.count(css(".toast")) == 1
  expect_all_in_sight(tab, ".view-tools > *, .toast", width, height)
  if is_roomy { expect_all_in_sight(tab, ".actions, .toast", width, height) }
}
