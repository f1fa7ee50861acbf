import test_tabs { role }
import ./helpers { open_show }
import ./puzzle { Puzzle }
import ./rail { Spot }

test "the help promises only what's proved of the view, which may show a rough dancer"
    with test_tabs {
  shown = Puzzle(54786, :rehearsal)
  view_spot = Spot { along: 65, height: 133 }
  expect shown.act.peephole().has(view_spot) and shown.points_from(view_spot) == 61

  tab = open_show(show: 54786)
  tab.click(role(:button, "How to play"))
  expect not tab.has_text(role(:dialog), "see the dancer")
  expect tab.has_text(role(:dialog), "Your view never reaches the winning spot")
}
