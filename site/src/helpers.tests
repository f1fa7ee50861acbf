// What a player does, for the page tests to share.
import test_tabs { BrowserTab, css }

pub const studio = css("#stage")

pub fn drag_heap(tab: BrowserTab, x: F64, y: F64) {
  tab.point_at(studio, 400.0, 300.0)
  tab.pointer_down()
  tab.point_at(studio, 400.0 + x, 300.0 + y)
  tab.pointer_up()
}
