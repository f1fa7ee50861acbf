// A tab that still has a show from an earlier version, in the page.
import test_tabs { css, open_blank_tab }
import ./helpers {
  chosen_view, guess, notices, open_show, rehearsal_answer, remember, scores, spots_json,
  store_old_show,
}

with test_tabs

const link_to_rehearsal = "/?show=412&heap=1&along=130&height=90&view=lamp"
const overruled = "The rehearsal's heap was tried in another tab, and that try stands."

test "a link opens a heap that was tried in an earlier version, and other tabs get that try" {
  tab = open_blank_tab()
  store_old_show(tab, spots_json([guess]))
  tab.visit(link_to_rehearsal)
  expect chosen_view(tab) == "Through the lamp" and notices(tab).is_empty()
  expect tab.texts(css(".points b, .worth")) == ["77", "worth 56"]
  expect scores(open_show(show: 412)) == "77 – – – – 77"
}

test "a link opens with the saved try that replaces an earlier version's, and says so once" {
  tab = open_blank_tab()
  store_old_show(tab, spots_json([rehearsal_answer]))
  remember(tab, [guess])
  tab.visit(link_to_rehearsal)
  expect chosen_view(tab) == "Through the lamp" and notices(tab) == [overruled]
  expect tab.texts(css(".points b, .worth")) == ["77", "worth 56"]
  tab.reload()
  expect tab.texts(css(".points b")) == ["77"] and notices(tab).is_empty()
}

test "a link to an untried heap and a replaced try each get their notice, in that order" {
  tab = open_blank_tab()
  store_old_show(tab, spots_json([rehearsal_answer]))
  remember(tab, [guess])
  tab.visit(link_to_rehearsal.replace("heap=1", "heap=2"))
  untried = "You haven't tried the matinee's heap yet. Open that link again once you have."
  expect notices(tab) == [overruled, untried]
}
