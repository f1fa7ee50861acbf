// What a player does, for the page tests to share.
import test_tabs { BrowserTab, css, open_tab }
import ./rail { Spot }

pub const studio = css("#stage")
pub const rail_chart = css(".chart")

pub fn drag_heap(tab: BrowserTab, x: F64, y: F64) {
  tab.point_at(studio, 400.0, 300.0)
  tab.pointer_down()
  tab.point_at(studio, 400.0 + x, 300.0 + y)
  tab.pointer_up()
}

pub fn point_at_spot(tab: BrowserTab, spot: Spot) {
  tab.point_at(rail_chart, F64(spot.along), F64(186 - spot.height))
}

pub fn place_lamp(tab: BrowserTab, spot: Spot) {
  point_at_spot(tab, spot)
  tab.pointer_down()
  tab.pointer_up()
}

pub fn reading(tab: BrowserTab) -> Text { tab.texts(css(".reading")).join("") }

// A few frames a second are enough to play the reveal.
pub fn open_show() -> BrowserTab {
  tab = open_tab("/?show=7")
  tab.set_frame_rate(5)
  tab
}

pub fn light_from(tab: BrowserTab, spot: Spot) {
  place_lamp(tab, spot)
  tab.click("Switch on the lamp")
}
