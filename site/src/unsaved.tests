// Tries that there was no room to save, in the page. site/test/storage.mjs fills a real storage.
import json
import random
import test_tabs { BrowserTab, css, open_blank_tab, open_tab, wait }
import ./acts { Act }
import ./helpers {
  act_in_play, chosen_view, click_at, far_red_can, findings, guess, leave_heap, light_from,
  matinee_guess, near_red_can, notices, open_show, overruled, place_lamp, played_before, reading,
  rehearsal_answer, remember, scores, spots_json, store_old_show, try_and_go_on, whole_show,
}
import ./puzzle { Puzzle }
import ./rail { Spot }

with test_tabs

const unsaved = "Your try couldn't be saved on this device."

fn stored_best(tab: BrowserTab) -> Int? {
  (_, rest) = (try tab.stored(:local, "junk-pile")).cut_text(`"best_total":`)
  (try rest).cut(',').0.to_int()
}

test "a try that can't be saved still counts" {
  tab = open_show()
  tab.set_storage_full(true)
  light_from(tab, Puzzle(7, :rehearsal).answer)
  tab.click("Skip")
  expect tab.texts(css(".total b")) == ["100"]
}

test "with storage full, play goes on with a notice, and is saved once there's room" {
  tab = open_show(show: 412)
  tab.set_storage_full(true)
  try_and_go_on(tab, [guess, matinee_guess])
  expect tab.count(css(".toast"), showing: unsaved) == 1
  expect scores(tab) == "77 81 – – – 158"
  tab.set_storage_full(false)
  light_from(tab, guess)
  expect scores(open_show(show: 412)) == "77 81 51 – – 209"
}

test "a try that couldn't be saved never replaces one that another tab saved" {
  tab = open_show(show: 412)
  tab.set_storage_full(true)
  try_and_go_on(tab, [rehearsal_answer])
  tab.set_storage_full(false)
  light_from(open_show(show: 412), guess)
  light_from(tab, matinee_guess)
  tab.click("Skip")
  expect scores(tab) == "77 81 – – – 158"
  expect scores(open_show(show: 412)) == "77 81 – – – 158"
}

test "an encore that couldn't be saved is saved once there's room, with its best total" {
  set_time_limit(120s)
  tab = open_show(show: 412)
  try_and_go_on(tab, [guess, matinee_guess, guess, guess])
  tab.set_storage_full(true)
  try_and_go_on(tab, [guess])
  expect notices(tab).has(unsaved)
  expect tab.is_visible("You scored 272 of 500 in show 412. Your best is 272.")

  tab.set_storage_full(false)
  wait(5s)
  expect not tab.screen().contains("couldn't be saved") and stored_best(tab) == 272
  tab.reload()
  expect scores(tab) == "77 81 51 63 0 272"
  expect tab.is_visible(played_before)
}

test "a closed notice stays closed, and the try is still saved with its chalk" {
  set_time_limit(120s)
  tab = open_show(show: 412)
  tab.set_storage_full(true)
  click_at(tab, [near_red_can, far_red_can])
  light_from(tab, guess)
  tab.click(each("Play on", "Dismiss"))
  wait(1m)
  expect not tab.screen().contains("couldn't be saved")

  tab.set_storage_full(false)
  wait(5s)
  other = open_tab("/?show=412&heap=1&along=114&height=100&view=studio")
  expect other.texts(css(".points b, .worth")) == ["77", "worth 100"]
  expect findings(other).ends_with("Pieces 1 and 2 line up.")

  tab.set_storage_full(true)
  tab.click("Next heap")
  light_from(tab, matinee_guess)
  expect notices(tab).has(unsaved)
}

// Opens show 412, whose first few tries were saved before the storage filled.
fn open_when_full(saved_count: Int) -> BrowserTab {
  tab = open_blank_tab()
  remember(tab, whole_show[..saved_count])
  tab.visit("/?show=412")
  tab.set_frame_rate(2)
  tab.set_storage_full(true)
  tab
}

// Where the player is, after a try. A hidden tab's reveal never gets as far as the verdict.
type Whereabouts = hidden | in_reveal | at_verdict | gone_on

fn go_to(tab: BrowserTab, place: Whereabouts) {
  match place {
    :hidden => tab.hide()
    :in_reveal => expect test_tabs.becomes_true(5s, () => tab.is_visible(css(".verdict")))
    :at_verdict => tab.click("Skip")
    :gone_on => {
      tab.click("Skip")
      leave_heap(tab)
    }
  }
}

test "five seconds after there's room every try is saved, wherever the player is" {
  set_time_limit(120s)
  (saved_count, count, expected) =
    each((0, 1, "77 – – – – 77"), (1, 3, "77 81 51 – – 209"), (3, 5, "77 81 51 63 0 272"))
  tab = open_when_full(saved_count)
  try_and_go_on(tab, whole_show[saved_count..count - 1])
  light_from(tab, whole_show[count - 1])
  go_to(tab, Whereabouts.all[each(0..Whereabouts.all.size)])
  expect tab.count(css(".toast"), showing: unsaved) == 1

  tab.set_storage_full(false)
  wait(5s)
  expect stored_best(tab) == (if count == 5 { some(272) } else { none })
  expect not tab.screen().contains("couldn't be saved")
  expect scores(open_show(show: 412)) == expected
}

test "the best total and the sound are saved too, and keep what another tab saved meanwhile" {
  set_time_limit(120s)
  (others_best, turns_sound_off) = (each(100, 400), each(false, true))
  tab = open_when_full(4)
  if turns_sound_off { tab.click("Turn the sound off") }
  try_and_go_on(tab, [guess])
  tab.set_storage_full(false)
  tab.store(:local, "junk-pile", "\{\"best_total\":{others_best},\"has_sound\":{turns_sound_off}}")
  wait(5s)
  expect tab.stored(:local, "junk-pile")
    == "\{\"best_total\":{max(272, others_best)},\"has_sound\":false}"
  expect not tab.screen().contains("couldn't be saved")
}

test "a show that's left is saved if there's room by then, and its best total is in any case" {
  set_time_limit(120s)
  has_room = each(false, true)
  tab = open_when_full(4)
  try_and_go_on(tab, [guess])
  tab.set_storage_full(not has_room)
  tab.click("Start a new show")
  tab.set_storage_full(false)
  wait(5s)
  expect stored_best(tab) == 272 and notices(tab).has(unsaved) == not has_room
  expect tab.stored_keys(:local).sorted() == ["junk-pile", "junk-pile-tries/412"]
  expect scores(open_show(show: 412))
    == (if has_room { "77 81 51 63 0 272" } else { "77 81 51 63 – 272" })
}

// A tab that had an earlier version open, which kept its tries to itself.
fn open_with_own_try(tab: BrowserTab, spot: Spot) {
  store_old_show(tab, spots_json([spot]))
  tab.set_storage_full(true)
  tab.visit("/?show=412")
}

test "an earlier version's tries are saved once there's room" {
  tab = open_blank_tab()
  open_with_own_try(tab, guess)
  expect tab.stored_keys(:local).is_empty()
  tab.set_storage_full(false)
  wait(5s)
  expect scores(open_show(show: 412)) == "77 – – – – 77"
}

const wrong_side = Spot { along: -100, height: 100 }

fn stored_spots(tab: BrowserTab) -> List<Spot> {
  saved = tab.stored(:local, "junk-pile-tries/412") else return []
  json.decode<Stored>(saved).spots
}

data Stored { spots: List<Spot> }
Stored is json.Json

test "a tab says so when it goes on with another's try in place of its own" {
  set_time_limit(120s)
  (tab, other) = (open_when_full(0), open_show(show: 412))
  try_and_go_on(tab, [rehearsal_answer])
  tab.set_storage_full(false)
  light_from(other, wrong_side)
  expect scores(tab) == "100 – – – – 100"

  light_from(tab, matinee_guess)
  wait(10s)
  expect tab.count(css(".toast")) == 1 and tab.is_visible(overruled)
  expect scores(tab) == "0 81 – – – 81" and scores(open_show(show: 412)) == "0 81 – – – 81"
}

test "a verdict gives way to that of the try that stands, along with the total" {
  set_time_limit(120s)
  (tab, other) = (open_when_full(0), open_show(show: 412))
  light_from(tab, rehearsal_answer)
  tab.click("Skip")
  tab.set_storage_full(false)
  light_from(other, wrong_side)
  always(
    () => {
      shown = tab.texts(css(".total b, .points b"))
      shown == (if tab.is_visible(overruled) { ["0", "0"] } else { ["100", "100"] })
    },
    () => wait(5s),
  )

  expect tab.is_visible(overruled) and stored_spots(tab) == [wrong_side]
  expect findings(tab) == "Your lamp stood 214 cm left of the sculptor's."
}

test "the lamp and the view stay put as a try gives way, and later tries wait for the next heap" {
  set_time_limit(120s)
  (tab, other) = (open_show(show: 412), open_show(show: 412))
  tab.set_storage_full(true)
  light_from(tab, rehearsal_answer)
  tab.click("Skip")
  tab.click("Through the lamp")
  place_lamp(tab, Spot { along: 130, height: 90 })
  tab.set_storage_full(false)
  try_and_go_on(other, [wrong_side, matinee_guess])
  wait(5s)
  expect notices(tab) == [overruled] and chosen_view(tab) == "Through the lamp"
  expect tab.texts(css(".total b, .points b, .worth")) == ["0", "0", "worth 56"]
  expect reading(tab) == "The lamp is 130 cm right, 90 cm high."

  tab.click("Next heap")
  expect act_in_play(tab) == "Premiere" and scores(tab) == "0 81 – – – 81"
  expect notices(tab)
    == ["The matinee's heap has been tried already, and the first try stands.", overruled]
}

test "the notice of replaced tries stays through the curtain call, until a new show" {
  set_time_limit(120s)
  (tab, other) = (open_show(show: 412), open_show(show: 412))
  tab.set_storage_full(true)
  try_and_go_on(tab, [rehearsal_answer, Spot { along: 159, height: 150 }])
  expect scores(tab) == "100 100 – – – 200"
  tab.set_storage_full(false)
  try_and_go_on(other, [guess, matinee_guess])
  wait(5s)
  words = "The rehearsal's and matinee's heaps were tried in another tab, and those tries stand."
  expect scores(tab) == "77 81 – – – 158" and notices(tab) == [words]

  try_and_go_on(tab, [guess; 3])
  expect scores(tab) == "77 81 51 63 0 272" and notices(tab) == [words]
  tab.click("Copy a challenge")
  expect tab.copied()
    == "I scored 272 of 500 in Shadow of the Junk Pile. Try the same heaps: "
      + "https://page.test/?show=412"
  tab.click("Start a new show")
  expect not notices(tab).has(words)
}

test "a try gives way wherever the player is, even to one that differs only in its chalk" {
  set_time_limit(120s)
  (tab, other) = (open_when_full(0), open_show(show: 412))
  place = Whereabouts.all[each(0..Whereabouts.all.size)]
  light_from(tab, guess)
  go_to(tab, place)
  tab.set_storage_full(false)
  click_at(other, [near_red_can, far_red_can])
  light_from(other, guess)
  wait(5s)
  tab.show()
  expect tab.count(css(".toast")) == 1 and tab.is_visible(overruled)
  expect scores(tab) == "77 – – – – 77"
  expect findings(tab).ends_with("Pieces 1 and 2 line up.") == (place is not :gone_on)
}

test "nothing is said if the saved try is just the same" {
  (tab, other) = (open_when_full(0), open_show(show: 412))
  try_and_go_on(tab, [guess])
  tab.set_storage_full(false)
  light_from(other, guess)
  wait(5s)
  expect notices(tab).is_empty() and scores(tab) == "77 – – – – 77"
}

// Some colors from all over the encore's picture.
fn encore_colors(tab: BrowserTab) -> List<test_tabs.TestColor> {
  List.filled_by(64, i => tab.color_at(css("#cameo-encore"), F64(i % 8) * 28.0, F64(i / 8) * 30.0))
}

test "one notice names them all, and the curtain call and the best total are for those that stand" {
  set_time_limit(120s)
  tab = open_when_full(2)
  try_and_go_on(tab, Act.all[2..].map(act => Puzzle(412, act).answer))
  expect scores(tab) == "77 81 100 100 100 458"
  own_colors = encore_colors(tab)

  // The other tab's tries come all at once, or with time for this one to look in between.
  for count in each(5, 3)..=5 {
    remember(tab, whole_show[..count])
    wait(5s)
  }

  words =
    "The premiere's, gala's and encore's heaps were tried in another tab, and those tries stand."
  expect tab.count(css(".toast")) == 1 and tab.is_visible(words)
  tab.set_storage_full(false)
  wait(5s)
  expect tab.is_visible("You scored 272 of 500 in show 412. Your best is 272.")
  expect stored_best(tab) == 272 and encore_colors(tab) != own_colors
  expect encore_colors(tab) == encore_colors(open_show(show: 412))
}

test "a tab says so when a saved try replaces one from an earlier version" {
  tab = open_blank_tab()
  remember(tab, [wrong_side])
  open_with_own_try(tab, rehearsal_answer)
  expect scores(tab) == "0 – – – – 0" and tab.is_visible(overruled)
}

type Step = light | go_on | fill | make_room | pause

// A tab, the spots of the tries that it should be going by, and the points that it last showed.
data Seat { tab: BrowserTab, spots: List<Spot> = [], points: List<Text> = [] }

// Reads the tab's notices and closes them, so that each is only counted once.
fn Seat.expect_told(edit self, saved: [Spot]) {
  told = @tab.texts(css(".toast", showing: "in another tab"))
  expect told.size <= 1
  points = @tab.texts(css(".acts b"))
  for i, act in Act.all {
    if told.any(words => words.contains("{act.name}'s")) {
      expect @spots[i] != saved[i]
      @spots[i] = saved[i]
    } else if @points.get(i) is some(before) and before != "–" {
      expect points[i] == before
    }

    if points[i] != "–" {
      if i == @spots.size { @spots.push(saved[i]) }
      expect points[i] == "{Puzzle(412, act).points_from(@spots[i])}"
    }

    for verdict in @tab.texts(css(".points b")) {
      if act_in_play(@tab) == act.title { expect verdict == points[i] }
    }
  }

  @points = points
  while @tab.count(css(".toast")) > 0 {
    @tab.click(css(".toast:first-of-type button:last-of-type"))
  }
}

fn Seat.take_step(edit self, step: Step, miss: Int) {
  match step {
    :light => {
      @take_step(:go_on, miss)
      @expect_told(stored_spots(@tab))
      act = Act.all.first_where(it => it.title == act_in_play(@tab)) else return
      right = Puzzle(412, act).answer
      spot = Spot.nearest(right.along + miss, right.height)
      light_from(@tab, spot)
      if @tab.is_visible("Skip") { @spots.push(spot) }
    }
    :go_on => if @tab.is_visible("Yours") {
      @tab.press("escape")
      @tab.click(css(".actions .primary"))
    }
    :fill => @tab.set_storage_full(true)
    :make_room => @tab.set_storage_full(false)
    :pause => wait(3s)
  }
}

test "however two tabs and a full storage interleave, points never change unless the tab says so" {
  set_time_limit(120s)
  var rng = random.new(each(1..=4))
  var seats = [Seat { tab: open_when_full(0) }, Seat { tab: open_show(show: 412) }]
  var saved = List<Spot>(), miss = 0

  // Each time round, tries pile up unsaved, and then the tabs race to save them.
  for _ in 0..2 {
    var when_full: List<Step> = [:light, :light, :light, :go_on, :pause]
    var with_room: List<Step> = [:light, :go_on, :pause]
    rng.shuffle(edit when_full)
    rng.shuffle(edit with_room)
    for step in [Step.fill] + when_full + [Step.make_room] + with_room + [Step.pause] {
      miss += 1
      seats[rng.below(2)].take_step(step, miss)
      expect stored_spots(seats[0].tab).starts_with(saved)
      saved = stored_spots(seats[0].tab)
      for edit seat in seats { seat.expect_told(saved) }
    }

    for seat in seats { expect saved.starts_with(seat.spots) }
  }
}
