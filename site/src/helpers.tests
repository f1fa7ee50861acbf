// What a player does and sees, and what a browser has stored, for the tests to share.
import test_tabs { BrowserTab, TestColor, css, open_tab }
import vectors { vec2 }
import ./camera { Camera, Shot }
import ./light { position_of }
import ./rail { Spot }

pub const stage_canvas = css("#stage")
pub const rail_chart = css(".chart")

// In show 412, `guess` earns 77 at the rehearsal and `matinee_guess` 81 at the matinee. The five
// tries of `whole_show` earn 77, 81, 51, 63 and 0, which is 272.
pub const guess = Spot { along: 110, height: 116 }
pub const matinee_guess = Spot { along: 150, height: 140 }
pub const whole_show = [guess, matinee_guess, guess, guess, guess]

// The sculptor's spot for that show's rehearsal.
pub const rehearsal_answer = Spot { along: 114, height: 100 }

// What the page says of a finished show, and of a rehearsal whose try has been replaced.
pub const played_before = "This show has been played before, and its first tries stand."
pub const overruled = "The rehearsal's heap was tried in another tab, and that try stands."

pub fn drag_heap(tab: BrowserTab, x: F64, y: F64) {
  tab.point_at(stage_canvas, 400.0, 300.0)
  tab.pointer_down()
  tab.point_at(stage_canvas, 400.0 + x, 300.0 + y)
  tab.pointer_up()
}

// Pixels on the stage of show 412's rehearsal, in the opening view at 1280 by 800.
pub const near_red_can = (580.0, 137.0)
pub const far_red_can = (415.0, 130.0)
pub const lone_pipe = (688.0, 141.0)
pub const cream_can = (457.0, 132.0)

// The close-up on the stage of a window that's 1280 by 800.
pub fn camera_at(eye: Spot) -> Camera {
  Camera(Shot.close_up(position_of(eye)), vec2(896.0, 748.0))
}

pub fn click_at(tab: BrowserTab, pixels: [(F64, F64)]) {
  for (x, y) in pixels {
    tab.point_at(stage_canvas, x, y)
    tab.pointer_down()
    tab.pointer_up()
  }
}

// What the stage says is chalked, before the try.
pub fn chalked(tab: BrowserTab) -> Text { tab.texts(css(".chalked")).join("") }

// What the verdict says of the lamp's place and of the chalk.
pub fn findings(tab: BrowserTab) -> Text { tab.texts(css(".findings")).join("") }

// Drags the heap as far as it goes toward a spot, on a stage of any size.
pub fn turn_toward(tab: BrowserTab, spot: Spot) {
  box = tab.bounding_box(stage_canvas)
  reach = min(box.width, box.height) * 0.45
  tab.point_at(stage_canvas, box.width / 2.0, box.height / 2.0)
  tab.pointer_down()
  tab.point_at(
    stage_canvas,
    box.width / 2.0 + (if spot.along < 0 { reach } else { -reach }),
    box.height / 2.0 + (if spot.height < 105 { -reach } else { reach }),
  )
  tab.pointer_up()
}

pub fn point_at_spot(tab: BrowserTab, spot: Spot) {
  tab.point_at(rail_chart, F64(spot.along), F64(186 - spot.height))
}

pub fn place_lamp(tab: BrowserTab, spot: Spot) {
  point_at_spot(tab, spot)
  tab.pointer_down()
  tab.pointer_up()
}

pub fn reading(tab: BrowserTab) -> Text { tab.texts(css(".reading")).join("") }

// A few frames a second are enough to play the reveal.
pub fn open_show(show: Int = 7) -> BrowserTab {
  tab = open_tab("/?show={show}")
  tab.set_frame_rate(5)
  tab
}

pub fn light_from(tab: BrowserTab, spot: Spot) {
  place_lamp(tab, spot)
  tab.click("Switch on the lamp")
}

// Presses the button by its name, which is "Curtain call" only after the last act.
pub fn leave_heap(tab: BrowserTab) {
  is_last = tab.count(css(".acts li:last-child[aria-current]")) == 1
  tab.click(if is_last { "Curtain call" } else { "Next heap" })
}

pub fn try_and_go_on(tab: BrowserTab, spots: [Spot]) {
  for spot in spots {
    light_from(tab, spot)
    tab.click("Skip")
    leave_heap(tab)
  }
}

// The points for each act, and then the total.
pub fn scores(tab: BrowserTab) -> Text { tab.texts(css(".acts b, .total b")).join(" ") }

// This is empty at the curtain call.
pub fn act_in_play(tab: BrowserTab) -> Text { tab.texts(css(".acts [aria-current] span")).join("") }

// The words of each notice, newest first, without its button's.
pub fn notices(tab: BrowserTab) -> List<Text> {
  tab.texts(css(".toast")).map(text => "{text.cut_last('.').0}.")
}

pub fn chosen_view(tab: BrowserTab) -> Text {
  tab.texts(css(".views [aria-pressed=true]")).join("")
}

// Some colors from all over the stage.
pub fn stage_colors(tab: BrowserTab) -> List<TestColor> {
  box = tab.bounding_box(stage_canvas)
  List.filled_by(88, i => {
    tab.color_at(
      stage_canvas,
      box.width * F64(1 + i % 11) / 12.0,
      box.height * F64(1 + i / 11) / 9.0,
    )
  })
}

// What's stored is spelled out here, and not left to the page's own types, since its keys and its
// text must never change.
pub fn spots_json(spots: [Spot]) -> Text {
  "[{spots.map(spot => "\{\"along\":{spot.along},\"height\":{spot.height}}").join(",")}]"
}

// Stores a show's tries. `holders` is the first one's chalk, such as "[15,16,null]". Without that,
// they're as they were saved before there was chalk.
pub fn remember(
  tab: BrowserTab,
  spots: [Spot],
  show: Int = 412,
  turn: Int = 1,
  holders: Str? = none,
  is_heard: Bool = true,
) {
  chalks = if holders is some(pieces) { ",\"chalks\":[\{\"holders\":{pieces}}]" } else { "" }
  text = "\{\"spots\":{spots_json(spots)},\"turn\":{turn}{chalks}}"
  tab.store(:local, "junk-pile-tries/{show}", text, is_heard: is_heard)
}

// Stores a show as an earlier version did, for this tab alone. `spots` is JSON.
pub fn store_old_show(tab: BrowserTab, spots: Str, show: Int = 412) {
  tab.store(:session, "junk-pile-show", "\{\"progress\":\{\"show\":{show},\"spots\":{spots}}}")
}

pub fn all_that_is_stored(tab: BrowserTab) -> List<(Text, Text?)> {
  tab.stored_keys(:local).sorted().map(key => (copy key, tab.stored(:local, key)))
}

// Each of these is whole in the window, with none of the others over it.
pub fn expect_all_in_sight(tab: BrowserTab, selector: Str, width: Int, height: Int) {
  expect not tab.overflows_horizontally(css("html"))
  boxes = tab.bounding_boxes(css(selector))
  for i, box in boxes {
    expect box.x >= 0.0 and box.x + box.width <= F64(width)
    expect box.y >= 0.0 and box.y + box.height <= F64(height)
    expect not boxes[..i].any(other => other.overlaps(box))
  }
}
