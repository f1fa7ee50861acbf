import random
import test_tabs { BrowserTab, css, open_blank_tab, open_tab }
import ./acts { Act }
import ./helpers {
  act_in_play, chalked, click_at, far_red_can, guess, light_from, lone_pipe, matinee_guess,
  near_red_can, open_show, place_lamp, played_before, rehearsal_answer, remember, scores,
  try_and_go_on, whole_show,
}
import ./puzzle { Puzzle }

with test_tabs

fn tried(act: Act) -> Text {
  "The {act.name}'s heap has been tried already, and the first try stands."
}

test "a try outlasts a tab that's closed at once" {
  first = open_show(show: 412)
  light_from(first, guess)
  first.close()
  tab = open_show(show: 412)
  expect scores(tab) == "77 – – – – 77" and act_in_play(tab) == "Matinee"
  expect tab.texts(css(".poster figcaption")) == ["Rain Dance"]
  expect tab.is_disabled("Switch on the lamp") and tab.count(css(".lamp, .verdict, .pin")) == 0
}

test "a try outlasts another show in the same tab" {
  tab = open_show(show: 412)
  light_from(tab, guess)
  tab.visit("/?show=7")
  light_from(tab, Spot { along: -100, height: 100 })
  tab.visit("/?show=412")
  expect scores(tab) == "77 – – – – 77" and act_in_play(tab) == "Matinee"
  tab.visit("/?show=7")
  expect scores(tab) == "49 – – – – 49" and act_in_play(tab) == "Matinee"
}

test "a finished show opens at its curtain call, and can't be played again" {
  set_time_limit(120s)
  first = open_show(show: 412)
  try_and_go_on(first, whole_show)
  expect not first.is_visible(played_before)

  tab = open_show(show: 412)
  expect scores(tab) == "77 81 51 63 0 272"
  expect tab.texts(css(".finale hgroup p"))
    == ["You scored 272 of 500 in show 412. Your best is 272.", played_before]
  expect tab.count(css(".chart, .panel")) == 0
  tab.click("Copy a challenge")
  expect (tab.copied() else "").starts_with("I scored 272 of 500")
}

test "of two tabs at the same heap, the first to switch on stands" {
  (first, second) = (open_show(show: 412), open_show(show: 412))
  place_lamp(second, rehearsal_answer)
  light_from(first, guess)
  second.click("Switch on the lamp")
  expect second.is_visible(tried(:rehearsal)) and not first.is_visible(tried(:rehearsal))
  expect scores(second) == "77 – – – – 77" and act_in_play(second) == "Matinee"

  light_from(second, matinee_guess)
  second.click("Skip")
  expect second.texts(css(".points b")) == ["81"]
  first.reload()
  expect scores(first) == "77 81 – – – 158" and act_in_play(first) == "Premiere"
}

test "from its first try, a show's number is in the address" {
  first = open_tab("/")
  expect first.address() == "/"
  light_from(first, guess)
  address = first.address()
  expect (address.strip_prefix("/?show=") else "").parse_digits(10) is not none
  first.click("Skip")
  earned = scores(first)
  first.close()

  tab = open_tab(address)
  expect scores(tab) == earned and act_in_play(tab) == "Matinee"
  tab.visit("/")
  expect scores(tab) == "– – – – – 0"
  light_from(tab, guess)
  expect tab.address().starts_with("/?show=") and tab.address() != address

  // The number took no step of its own.
  tab.back()
  expect tab.address() == address
}

type Step = light | go_on | reload | reopen | change_show

// A tab, and the act that it should have in play. That's 5 at the curtain call.
data Seat { tab: BrowserTab, show: ShowNumber, act: Int = 0, is_marked: Bool = false }

// What the browser should know, going by the rule alone: the points of each heap's first try.
data Model { firsts: Map<Int, List<Int>> = Map(), try_count: Int = 0 }

fn Model.points(self, show: Int) -> List<Int> { @firsts.get(show) else [] }

fn Model.expect_shown(self, seat: Seat) {
  points = @points(seat.show)
  cells = points.map(it => "{it}") + List.filled(5 - points.size, "–")
  expect scores(seat.tab) == "{cells.join(" ")} {points.sum()}"
  expect act_in_play(seat.tab) == (Act.all.get(seat.act)?.title else "")
}

fn Model.expect_next_unmarked(self, edit seat: Seat) {
  seat.act = @points(seat.show).size
  seat.is_marked = false
  @expect_shown(seat)
}

fn Model.take_step(edit self, edit seat: Seat, step: Step) {
  match step {
    :light => {
      if seat.is_marked { @take_step(edit seat, :go_on) }
      shown = Puzzle(seat.show, Act.all.get(seat.act) else return)

      // Each try is farther out than the last, so that one can't pass for another.
      @try_count += 1
      spot = Spot.nearest(shown.answer.along + 3 * @try_count, shown.answer.height)
      light_from(seat.tab, spot)
      if @points(seat.show).size > seat.act {
        expect seat.tab.is_visible(tried(shown.act))
        @expect_next_unmarked(edit seat)
      } else {
        @firsts.get_or_insert(seat.show, []).push(shown.points_from(spot))
        seat.is_marked = true
      }

      return
    }
    :go_on => {
      if not seat.is_marked { return }
      seat.tab.press("escape")
      seat.tab.click(if seat.act == 4 { "Curtain call" } else { "Next heap" })
    }
    :reload => seat.tab.reload()
    :reopen => {
      seat.tab.close()
      seat.tab = open_show(show: seat.show)
    }
    :change_show => {
      seat.show = if seat.show == 7 { 412 } else { 7 }
      seat.tab.visit("/?show={seat.show}")
    }
  }

  @expect_next_unmarked(edit seat)
}

test "whatever three tabs do, each heap keeps its first try and gets no other" {
  set_time_limit(120s)
  var rng = random.new(each(1..=4))
  others: List<Step> = [:go_on, :go_on, :reload, :reopen, :change_show]
  var steps = List.filled(14, Step.light) + others + others
  rng.shuffle(edit steps)

  shows: List<ShowNumber> = [7, 7, 412]
  var seats = shows.map(show => Seat { tab: open_show(show: show), show })
  var model = Model {}
  for step in steps { model.take_step(edit seats[rng.below(3)], step) }

  for show in shows[1..] {
    var newcomer = Seat { tab: open_show(show: show), show }
    model.expect_next_unmarked(edit newcomer)
  }
}

test "a tab whose encore has been tried goes to the curtain call, and sets no best total" {
  first = open_blank_tab()
  remember(first, whole_show[..4])
  first.visit("/?show=412")
  second = open_show(show: 412)
  light_from(first, guess)
  light_from(second, Puzzle(412, :encore).answer)
  expect second.is_visible(tried(:encore))
  expect second.texts(css(".finale hgroup p"))
    == ["You scored 272 of 500 in show 412. Your best is 272."]
}

test "a tab that slept through another's try gives no second one" {
  tab = open_show(show: 412)
  remember(tab, [guess], is_heard: false)
  light_from(tab, rehearsal_answer)
  expect tab.is_visible(tried(:rehearsal)) and scores(tab) == "77 – – – – 77"
}

test "the 500 shows that were tried most recently are remembered, and no others" {
  set_time_limit(120s)
  tab = open_blank_tab()
  remember(tab, [guess], turn: 1)
  remember(tab, [guess], show: 7, turn: 2)
  for turn in 3..=499 { remember(tab, [guess], show: 2000 - turn, turn: turn) }

  // Show 412 is tried again, 31 is the 500th, and 32 is one too many. Show 7 is only looked at.
  for show in [412, 31, 7, 32] {
    tab.visit("/?show={show}")
    if show == 7 { expect act_in_play(tab) == "Matinee" } else { light_from(tab, matinee_guess) }
  }

  expect tab.stored_keys(:local).count(key => key.starts_with(prefix)) == 500
  for (show, act) in [(7, "Rehearsal"), (1997, "Matinee"), (32, "Matinee"), (412, "Premiere")] {
    tab.visit("/?show={show}")
    expect act_in_play(tab) == act
  }
}

test "a new show starts from nothing after one that was played before" {
  set_time_limit(120s)
  tab = open_blank_tab()
  remember(tab, [guess; 5], show: 7)
  tab.visit("/?show=7")
  tab.click("Start a new show")
  expect scores(tab) == "– – – – – 0" and tab.address() == "/"
  try_and_go_on(tab, [guess; 5])
  expect tab.address().starts_with("/?show=") and not tab.is_visible(played_before)
  tab.reload()
  expect tab.is_visible(played_before)
}

test "a bookmark that can't be read counts as none, and spoils no other" {
  tab = open_blank_tab()
  remember(tab, [guess])
  spots = each("[", `[{"along":0,"height":0}]`, "[{[json.encode(guess); 6].join(",")}]")
  tab.store(:local, key_for(7), "\{\"spots\":{spots},\"turn\":2}")
  tab.visit("/?show=7")
  light_from(tab, Spot { along: -100, height: 100 })
  tab.reload()
  expect scores(tab) == "49 – – – – 49" and scores(open_show(show: 412)) == "77 – – – – 77"
}

// The chalk that's saved with each of show 412's tries.
fn saved_chalk(tab: BrowserTab) -> List<List<(Int, Int)>> {
  saved_text = tab.stored(:local, key_for(412)) else panic("nothing is saved")
  json.decode<Bookmark>(saved_text).tries().map(it => it.chalk.numbered())
}

// The red cans are the rehearsal's 15th and 16th pieces, counting from 0.
test "the try that stands keeps its own chalk, even if the other was at the same spot" {
  (first, second) = (open_show(show: 412), open_show(show: 412))
  click_at(first, [near_red_can, lone_pipe, far_red_can, lone_pipe])
  click_at(second, [lone_pipe])
  if each(false, true) {
    // The second tab's try comes earlier, but can't be saved.
    second.set_storage_full(true)
    light_from(second, guess)
    second.click("Skip")
    second.set_storage_full(false)
    light_from(first, guess)
    second.click("Next heap")
  } else {
    for tab in [first, second] { light_from(tab, guess) }
  }

  expect act_in_play(second) == "Matinee" and chalked(second) == ""
  light_from(second, matinee_guess)
  expect saved_chalk(second) == [[(1, 15), (3, 16)], []]
}

test "chalk that doesn't fit its heap is dropped, and its try still stands" {
  tab = open_blank_tab()
  holders = each("[9999,null,null]", "[-1,2,3]", "[15,15,null]", "[129,0,null]")
  remember(tab, [guess], holders: holders)
  tab.visit("/?show=412")
  expect scores(tab) == "77 – – – – 77"
}
