import test_tabs { BrowserTab, css, role, wait }
import ./acts { Act }
import ./cells
import ./helpers { light_from, open_show, place_lamp }
import ./puzzle { Puzzle, ShowNumber }
import ./rail { Spot }
import ./ray_model { Tracer }

with test_tabs

// Gets the first `right` acts exactly, and stands the lamp on the wrong side for the rest.
fn play(tab: BrowserTab, right: Int, show: ShowNumber = 7) {
  for act in Act.all {
    answer = Puzzle(show, act).answer
    light_from(tab, if Int(act) < right { answer } else { Spot { ..answer, along: -answer.along } })
    tab.click("Skip")
    tab.click(if act is :encore { "Curtain call" } else { "Next heap" })
  }
}

test "the curtain call lists each act, and offers a link to the same show" {
  tab = open_show()
  play(tab, 3)
  expect tab.texts(css(".finale hgroup > *"))
    == ["Warm applause", "You scored 300 of 500 in show 7. Your best is 300."]
  expect tab.texts(css(".cameos figcaption"))
    == ["Rain Dance 100", "Soft Shoe 100", "Night Fever 100", "Waltz 0", "Pirouette 0"]

  tab.click("Copy a challenge")
  challenge = tab.copied() else ""
  expect challenge.starts_with("I scored 300 of 500") and challenge.ends_with("/?show=7")
}

test "the best total outlasts its tab and a worse show, and a new show starts from nothing" {
  set_time_limit(120s)
  first = open_show()
  play(first, 2)
  first.close()
  tab = open_show(show: 31)
  play(tab, 1, show: 31)
  expect tab.texts(css(".finale hgroup p"))
    == ["You scored 100 of 500 in show 31. Your best is 200."]

  tab.click("Start a new show")
  expect tab.texts(css(".acts b, .total b")) == ["–", "–", "–", "–", "–", "0"]
  expect tab.is_disabled("Switch on the lamp") and not tab.address().contains("show")
}

// Of some cells that are well inside the waltzer, the percentage that are in shadow.
fn waltzer_covered(tab: BrowserTab) -> Int {
  cameo = role(:img, "The shadow for Waltz")
  scale = tab.bounding_box(cameo).width / 100.0
  is_dark = Puzzle(7, :gala).poster.is_dark
  var read = 0, covered = 0
  for cell in 51..2640 by 3 {
    if [-50, -1, 0, 1, 50].any(step => not is_dark[cell + step]) { continue }
    place = cells.center_of(cell)
    read += 1
    if tab.color_at(cameo, (place.x + 50.0) * scale, (54.0 - place.y) * scale).r < 110 {
      covered += 1
    }
  }

  100 * covered / read
}

test "the player's shadows gather into the sculptor's, and scatter again" {
  set_time_limit(120s)
  tab = open_show()
  play(tab, 0)
  wait(1s)
  jumbled = waltzer_covered(tab)
  expect jumbled < 80
  tab.click("The sculptor's")
  wait(3s)
  expect waltzer_covered(tab) > 95
  tab.click("Your shadows")
  wait(3s)
  expect waltzer_covered(tab) == jumbled
}

fn expect_cameo_from(tab: BrowserTab, shown: Puzzle, spot: Spot) {
  cameo = role(:img, "The shadow for {shown.dancer.name}")
  scale = tab.bounding_box(cameo).width / 100.0
  tracer = Tracer(shown.heap)
  var dark_count = 0
  for cell in 0..cells.cell_count by 17 {
    place = cells.center_of(cell)
    is_shaded = tracer.is_shaded(spot, place, 0.6) else continue
    color = tab.color_at(cameo, (place.x + 50.0) * scale, (54.0 - place.y) * scale)
    expect (color.r < 110) == is_shaded
    if is_shaded { dark_count += 1 }
  }

  expect dark_count >= 8
}

// Each guess is wrong in its own way: in height alone, along the rail alone, or in both.
fn guess_for(shown: Puzzle) -> Spot {
  (right, up) = [(0, 30), (30, 0), (20, 20), (-20, 45), (-12, 12)][Int(shown.act)]
  Spot.nearest(
    shown.answer.along + right,
    shown.answer.height + (if shown.answer.height < 105 { up } else { -up }),
  )
}

test "the curtain call casts each shadow from the marked spot, wherever the lamp went afterward" {
  set_time_limit(120s)
  tab = open_show(show: 31)
  show = Act.all.map(act => Puzzle(31, act))
  for shown in show {
    light_from(tab, guess_for(shown))
    tab.click("Skip")
    place_lamp(tab, rail.middle)
    tab.click(if shown.act is :encore { "Curtain call" } else { "Next heap" })
  }

  wait(1s)
  expect tab.texts(css(".cameos b")) == show.map(shown => "{shown.points_from(guess_for(shown))}")
  for shown in show { expect_cameo_from(tab, shown, guess_for(shown)) }

  tab.click("The sculptor's")
  wait(3s)
  for shown in show { expect_cameo_from(tab, shown, shown.answer) }
}
