// Tries that there was no room to save, in the page.
import test_tabs { BrowserTab, css, open_tab, wait }
import ./helpers {
  click_at, far_red_can, findings, light_from, near_red_can, open_show, scores, try_and_go_on,
}
import ./rail { Spot }

with test_tabs

const guess = Spot { along: 110, height: 116 }
const matinee_guess = Spot { along: 150, height: 140 }
const unsaved = "Your try couldn't be saved on this device."

fn notices(tab: BrowserTab) -> Text { tab.texts(css(".toast")).join(" | ") }

fn stored_best(tab: BrowserTab) -> Int? {
  (_, rest) = (try tab.stored(:local, "junk-pile")).cut_text(`"best_total":`)
  (try rest).cut(',').0.to_int()
}

test "an encore that couldn't be saved is saved once there's room, with its best total" {
  set_time_limit(120s)
  tab = open_show(show: 412)
  try_and_go_on(tab, [guess, matinee_guess, guess, guess])
  tab.set_storage_full(true)
  try_and_go_on(tab, [guess])
  expect notices(tab).contains(unsaved)
  expect tab.is_visible("You scored 272 of 500 in show 412. Your best is 272.")

  tab.set_storage_full(false)
  wait(5s)
  expect not tab.screen().contains("couldn't be saved") and stored_best(tab) == 272
  tab.reload()
  expect scores(tab) == "77 81 51 63 0 272"
  expect tab.is_visible("This show has been played before, and its first tries stand.")
}

test "a closed notice stays closed, and the try is still saved with its chalk" {
  set_time_limit(120s)
  tab = open_show(show: 412)
  tab.set_storage_full(true)
  click_at(tab, [near_red_can, far_red_can])
  light_from(tab, guess)
  tab.click(each("Play on", "Dismiss"))
  wait(1m)
  expect not tab.screen().contains("couldn't be saved")

  tab.set_storage_full(false)
  wait(5s)
  other = open_tab("/?show=412&heap=1&along=114&height=100&view=studio")
  expect other.texts(css(".points b, .worth")) == ["77", "worth 100"]
  expect findings(other).ends_with("Pieces 1 and 2 line up.")

  tab.set_storage_full(true)
  tab.click("Next heap")
  light_from(tab, matinee_guess)
  expect notices(tab).contains(unsaved)
}
