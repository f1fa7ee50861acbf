import test_tabs { css, role }
import ./helpers { open_show }
import ./puzzle { Puzzle }
import ./rail { Spot }

test "the help promises only what's proved of the view, which may show a rough dancer"
    with test_tabs {
  shown = Puzzle(54786, :rehearsal)
  view_spot = Spot { along: 65, height: 133 }
  expect shown.act.peephole().has(view_spot) and shown.points_from(view_spot) == 61

  tab = open_show(show: 54786)
  tab.click(role(:button, "How to play"))
  expect not tab.has_text(role(:dialog), "see the dancer")
  expect tab.has_text(role(:dialog), "Your view never reaches the winning spot")
}

test "the help explains chalk, the view through the lamp, looking again and links, with their keys"
    with test_tabs {
  tab = open_show()
  tab.click(role(:button, "How to play"))
  for words in [
    "Chalk up to three pieces",
    "Look through the lamp",
    "each picture opens its heap",
    "Copy this view",
  ] {
    expect tab.has_text(role(:dialog), words)
  }

  listed = tab.texts(css(".shortcuts kbd.shortcut"))
  for key in ["Q", "E", "C", "R", "V"] { expect listed.has(key) }
  expect tab.bounding_box("Got it").y < 750.0
}
