// Where style.css puts the notices.
import test_tabs { BrowserTab, css, open_blank_tab }
import ./helpers { guess, light_from, remember, whole_show }

// A notice is so many rem from the top, at the left, or from the bottom, at the right.
type Place = top_left(Int) | bottom_right(Int)

const usual = Place.bottom_right(1)
const above_panel = Place.bottom_right(17)

fn expect_notice_at(tab: BrowserTab, place: Place, width: Int, height: Int) {
  expect tab.count(css(".toast")) == 1
  box = tab.bounding_box(css(".toasts"))
  (from_side, from_end, rems) = match place {
    :top_left(down) => (box.x, box.y, down)
    :bottom_right(up) => (F64(width) - box.x - box.width, F64(height) - box.y - box.height, up)
  }

  expect (from_side.round(), from_end.round()) == (16.0, 16.0 * F64(rems))
}

test "a notice has its place for each window, before a try, in the reveal and after it"
    with test_tabs {
  set_time_limit(120s)
  (width, height, studying, revealing, exploring) = each(
    (897, 800, Place.top_left(4), Place.top_left(4), Place.top_left(8)),
    (896, 513, Place.top_left(4), Place.top_left(4), Place.top_left(13)),
    (737, 1000, Place.top_left(4), Place.top_left(4), Place.top_left(13)),
    (736, 1000, above_panel, usual, above_panel),
    (390, 640, above_panel, usual, above_panel),
    (390, 639, above_panel, usual, usual),
    (736, 600, usual, usual, usual),
    (896, 512, usual, usual, usual),
  )
  tab = open_blank_tab()
  tab.resize(width, height)
  remember(tab, whole_show[..3])
  tab.visit("/?show=412")
  tab.set_frame_rate(2)
  tab.set_storage_full(true)
  light_from(tab, guess)
  expect_notice_at(tab, revealing, width, height)
  tab.press("escape")
  expect_notice_at(tab, exploring, width, height)

  // The notice may be over the buttons.
  tab.press("enter")
  expect_notice_at(tab, studying, width, height)
  for key in ["up", "l", "escape", "enter"] { tab.press(key) }
  expect tab.is_visible(css(".finale"))
  expect_notice_at(tab, usual, width, height)
}
