// Tries that there was no room to save, in the page.
import json
import test_tabs { BrowserTab, css, open_blank_tab, open_tab, wait }
import ./helpers {
  click_at, far_red_can, findings, light_from, near_red_can, open_show, scores, try_and_go_on,
}
import ./rail { Spot }

with test_tabs

const guess = Spot { along: 110, height: 116 }
const matinee_guess = Spot { along: 150, height: 140 }
const whole_show = [guess, matinee_guess, guess, guess, guess]
const unsaved = "Your try couldn't be saved on this device."

fn notices(tab: BrowserTab) -> Text { tab.texts(css(".toast")).join(" | ") }

fn stored_best(tab: BrowserTab) -> Int? {
  (_, rest) = (try tab.stored(:local, "junk-pile")).cut_text(`"best_total":`)
  (try rest).cut(',').0.to_int()
}

test "an encore that couldn't be saved is saved once there's room, with its best total" {
  set_time_limit(120s)
  tab = open_show(show: 412)
  try_and_go_on(tab, [guess, matinee_guess, guess, guess])
  tab.set_storage_full(true)
  try_and_go_on(tab, [guess])
  expect notices(tab).contains(unsaved)
  expect tab.is_visible("You scored 272 of 500 in show 412. Your best is 272.")

  tab.set_storage_full(false)
  wait(5s)
  expect not tab.screen().contains("couldn't be saved") and stored_best(tab) == 272
  tab.reload()
  expect scores(tab) == "77 81 51 63 0 272"
  expect tab.is_visible("This show has been played before, and its first tries stand.")
}

test "a closed notice stays closed, and the try is still saved with its chalk" {
  set_time_limit(120s)
  tab = open_show(show: 412)
  tab.set_storage_full(true)
  click_at(tab, [near_red_can, far_red_can])
  light_from(tab, guess)
  tab.click(each("Play on", "Dismiss"))
  wait(1m)
  expect not tab.screen().contains("couldn't be saved")

  tab.set_storage_full(false)
  wait(5s)
  other = open_tab("/?show=412&heap=1&along=114&height=100&view=studio")
  expect other.texts(css(".points b, .worth")) == ["77", "worth 100"]
  expect findings(other).ends_with("Pieces 1 and 2 line up.")

  tab.set_storage_full(true)
  tab.click("Next heap")
  light_from(tab, matinee_guess)
  expect notices(tab).contains(unsaved)
}

// Opens show 412, whose first few tries were saved before the storage filled.
fn open_when_full(saved_count: Int) -> BrowserTab {
  tab = open_blank_tab()
  spots = whole_show[..saved_count].map(spot => json.encode(spot)).join(",")
  tab.store(:local, "junk-pile-tries/412", "\{\"spots\":[{spots}],\"turn\":1}")
  tab.visit("/?show=412")
  tab.set_frame_rate(2)
  tab.set_storage_full(true)
  tab
}

// Where the player is, after a try. A hidden tab's reveal never gets as far as the verdict.
type Whereabouts = hidden | in_reveal | at_verdict | gone_on

fn go_to(tab: BrowserTab, place: Whereabouts) {
  match place {
    :hidden => tab.hide()
    :in_reveal => expect test_tabs.becomes_true(5s, () => tab.is_visible(css(".verdict")))
    :at_verdict => tab.click("Skip")
    :gone_on => for button in ["Skip", css(".actions .primary")] { tab.click(button) }
  }
}

test "five seconds after there's room every try is saved, wherever the player is" {
  set_time_limit(120s)
  (saved_count, count, expected) =
    each((0, 1, "77 – – – – 77"), (1, 3, "77 81 51 – – 209"), (3, 5, "77 81 51 63 0 272"))
  tab = open_when_full(saved_count)
  try_and_go_on(tab, whole_show[saved_count..count - 1])
  light_from(tab, whole_show[count - 1])
  go_to(tab, Whereabouts.all[each(0..Whereabouts.all.size)])
  expect tab.count(css(".toast"), showing: unsaved) == 1

  tab.set_storage_full(false)
  wait(5s)
  expect stored_best(tab) == (if count == 5 { some(272) } else { none })
  expect not tab.screen().contains("couldn't be saved")
  expect scores(open_show(show: 412)) == expected
}

test "the best total and the sound are saved too, and keep what another tab saved meanwhile" {
  set_time_limit(120s)
  (others_best, turns_sound_off) = (each(100, 400), each(false, true))
  tab = open_when_full(4)
  if turns_sound_off { tab.click("Turn the sound off") }
  try_and_go_on(tab, [guess])
  tab.set_storage_full(false)
  tab.store(:local, "junk-pile", "\{\"best_total\":{others_best},\"has_sound\":{turns_sound_off}}")
  wait(5s)
  expect tab.stored(:local, "junk-pile")
    == "\{\"best_total\":{max(272, others_best)},\"has_sound\":false}"
  expect not tab.screen().contains("couldn't be saved")
}

test "a show that's left is saved if there's room by then, and its best total is in any case" {
  set_time_limit(120s)
  has_room = each(false, true)
  tab = open_when_full(4)
  try_and_go_on(tab, [guess])
  tab.set_storage_full(not has_room)
  tab.click("Start a new show")
  tab.set_storage_full(false)
  wait(5s)
  expect stored_best(tab) == 272 and notices(tab).contains(unsaved) == not has_room
  expect tab.stored_keys(:local).sorted() == ["junk-pile", "junk-pile-tries/412"]
  expect scores(open_show(show: 412))
    == (if has_room { "77 81 51 63 0 272" } else { "77 81 51 63 – 272" })
}

// A tab that had an earlier version open, which kept its tries to itself.
fn open_with_own_try(tab: BrowserTab, spot: Spot) {
  progress = "\{\"show\":412,\"spots\":[{json.encode(spot)}]}"
  tab.store(:session, "junk-pile-show", "\{\"progress\":{progress}}")
  tab.set_storage_full(true)
  tab.visit("/?show=412")
}

test "an earlier version's tries are saved once there's room" {
  tab = open_blank_tab()
  open_with_own_try(tab, guess)
  expect tab.stored_keys(:local).is_empty()
  tab.set_storage_full(false)
  wait(5s)
  expect scores(open_show(show: 412)) == "77 – – – – 77"
}

const answer = Spot { along: 114, height: 100 }
const wrong_side = Spot { along: -100, height: 100 }
const overruled = "The rehearsal's heap was tried in another tab, and that try stands."

fn stored_spots(tab: BrowserTab) -> List<Spot> {
  saved = tab.stored(:local, "junk-pile-tries/412") else return []
  json.decode<Stored>(saved).spots
}

data Stored { spots: List<Spot> }
Stored is json.Json

test "a tab says so when it goes on with another's try in place of its own" {
  set_time_limit(120s)
  (tab, other) = (open_when_full(0), open_show(show: 412))
  try_and_go_on(tab, [answer])
  tab.set_storage_full(false)
  light_from(other, wrong_side)
  expect scores(tab) == "100 – – – – 100"

  light_from(tab, matinee_guess)
  wait(10s)
  expect tab.count(css(".toast")) == 1 and tab.is_visible(overruled)
  expect scores(tab) == "0 81 – – – 81" and scores(open_show(show: 412)) == "0 81 – – – 81"
}

test "a verdict gives way to that of the try that stands, along with the total" {
  set_time_limit(120s)
  (tab, other) = (open_when_full(0), open_show(show: 412))
  light_from(tab, answer)
  tab.click("Skip")
  tab.set_storage_full(false)
  light_from(other, wrong_side)
  always(
    () => {
      shown = tab.texts(css(".total b, .points b"))
      shown == (if tab.is_visible(overruled) { ["0", "0"] } else { ["100", "100"] })
    },
    () => wait(5s),
  )

  expect tab.is_visible(overruled) and stored_spots(tab) == [wrong_side]
  expect findings(tab) == "Your lamp stood 214 cm left of the sculptor's."
}
