import random
import test_tabs { BrowserTab, css, open_tab, wait }
import ./acts { Act }
import ./helpers { leave_heap, light_from, open_show, try_and_go_on, turn_toward }
import ./puzzle { Puzzle, ShowNumber }
import ./rail { Spot }

with test_tabs

type Place = answer | near_miss | wrong_side
type Step = turn | place(Place) | light(Place) | switch_on | pause | skip | go_on | reload

const every_step: List<Step> = [
  :turn, :place(:answer), :place(:near_miss), :place(:wrong_side), :light(:answer),
  :light(:near_miss), :light(:wrong_side), :switch_on, :pause, :pause, :skip, :go_on, :go_on,
  :reload,
]

fn spot_for(place: Place, answer: Spot) -> Spot {
  match place {
    :answer => answer
    :near_miss => Spot.nearest(answer.along + 12, answer.height - 9)
    :wrong_side => Spot { ..answer, along: -answer.along }
  }
}

// What a player should find, going by the rules alone. `marks` has the points of each first try.
data Model { act: Int = 0, lamp: Spot? = none, marks: List<Int> = [] }

fn Model.is_marked(self) -> Bool { @marks.size > @act }

fn Model.take_step(edit self, tab: BrowserTab, step: Step) {
  // There's nothing left to play once the last act is over.
  shown = Puzzle(7, Act.all.get(@act) else return)
  match step {
    :turn => turn_toward(tab, shown.answer)
    :place(place) => {
      helpers.place_lamp(tab, spot_for(place, shown.answer))
      @lamp = spot_for(place, shown.answer)
    }
    :light(place) => {
      @take_step(tab, :place(place))
      @take_step(tab, :switch_on)
    }
    :switch_on => {
      tab.press("l")
      if @lamp is some(spot) and not @is_marked() { @marks.push(shown.points_from(spot)) }
    }
    :pause => wait(2s)
    :skip => tab.press("escape")
    :go_on => if @is_marked() and @act < 4 {
      tab.press("escape")
      tab.click("Next heap")
      @act += 1
      @lamp = none
    }
    :reload => {
      tab.reload()
      @act = @marks.size
      @lamp = none
    }
  }
}

fn expect_first_tries_count(steps: [Step]) {
  tab = open_show()
  var model = Model {}
  for step in steps {
    model.take_step(tab, step)
    if not model.is_marked() { expect tab.count(css(".verdict, .tally, .pin")) == 0 }
  }

  tab.press("escape")
  expect tab.texts(css(".acts b"))
    == model.marks.map(it => "{it}") + List.filled(5 - model.marks.size, "–")
  expect tab.texts(css(".total b")) == ["{model.marks.sum()}"]
}

// A session takes seconds in a browser, so there are a few long ones and not hundreds of short
// ones.
test "whatever the player does, each act counts for its first try alone" {
  set_time_limit(120s)
  var rng = random.new(each(1..=6))
  var steps = every_step + every_step
  rng.shuffle(edit steps)
  expect_first_tries_count(steps)
}

test "a second try doesn't count, at any stage of the reveal or after it" {
  set_time_limit(120s)
  retry: List<Step> = [:light(:answer), :pause]
  expect_first_tries_count(
    [:light(:near_miss)] + retry + retry + retry + retry + [:go_on, :switch_on, :light(:answer)]
  )
}

test "a reload keeps the points, and gives no second try at a heap whose answer was shown" {
  tab = open_show()
  light_from(tab, Spot { along: -111, height: 118 })
  tab.click("Skip")
  before = tab.texts(css(".acts b, .total b"))
  tab.reload()
  expect tab.texts(css(".acts b, .total b")) == before
  expect tab.texts(css(".acts [aria-current]")) == ["Matinee –"]
}

test "a show outlasts a reload at any point, with or without a link, and so does its best total" {
  set_time_limit(120s)
  tab = open_tab(each("/?show=7", "/"))
  tab.set_frame_rate(5)
  guess = Spot { along: -130, height: 105 }
  var dancers = List<Text>()

  // These fall after the reveal, in its glide, on the player's shadow and as the camera pulls back.
  for delay in [12s, 4.5s, 2s, 1s, 0s] {
    dancers.append(tab.texts(css(".poster figcaption")))
    light_from(tab, guess)
    wait(delay)
    tab.reload()
  }

  tab.reload()
  show = show_in_link(tab)
  points = Act.all.map(act => Int(Puzzle(show, act).points_from(guess)))
  expect points.sum() > 0
  expect dancers == Act.all.map(act => Puzzle(show, act).dancer.name)
  expect tab.texts(css(".cameos b")) == points.map(it => "{it}")
  expect (tab.stored(:local, "junk-pile") else "").contains("\"best_total\":{points.sum()},")

  tab.click("Start a new show")
  tab.reload()
  expect tab.texts(css(".acts b, .total b")) == ["–", "–", "–", "–", "–", "0"]
}

test "a link to another show starts that one" {
  tab = open_show()
  light_from(tab, rail.middle)
  tab.visit("/?show=52312")
  expect tab.texts(css(".acts [aria-current], .poster figcaption")) == ["Rehearsal –", "Waltz"]
}

fn show_in_link(tab: BrowserTab) -> ShowNumber {
  tab.click("Copy a challenge")
  (_, some(number)) = (tab.copied() else "").cut_text("?show=") else panic("there's no link")
  ShowNumber.of(number.to_int() else 0) else panic("the link has no show")
}

test "a new show has its own heaps, and its link leads a friend to the same ones" {
  set_time_limit(120s)
  tab = open_show()
  try_and_go_on(tab, [rail.middle; 5])
  tab.click("Start a new show")
  try_and_go_on(tab, [rail.middle; 5])
  show = show_in_link(tab)
  expect show != 7
  dancers = Act.all.map(act => Puzzle(show, act).dancer.name)
  expect tab.texts(css(".cameos figcaption")) == dancers.map(name => "{name} 0")

  friend = open_tab("/?show={show}", browser: "friend")
  light_from(friend, Puzzle(show, :rehearsal).answer)
  friend.click("Skip")
  expect friend.texts(css(".poster figcaption, .points b")) == ["100", dancers[0]]
}

test "two tabs play at once, and the one that ends worse doesn't lower the best total" {
  set_time_limit(120s)
  (worse, better) = (open_show(), open_show(show: 31))
  for act in Act.all {
    light_from(worse, rail.middle)
    light_from(better, Puzzle(31, act).answer)
    for tab in [better, worse] {
      tab.click("Skip")
      leave_heap(tab)
    }
  }

  expect worse.texts(css(".finale hgroup p"))
    == ["You scored 0 of 500 in show 7. Your best is 500."]
}
