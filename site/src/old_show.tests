// A tab that still has a show from an earlier version, in the page.
import test_tabs { css, open_blank_tab, open_tab }
import ./helpers {
  chosen_view, guess, notices, open_show, overruled, played_before, rehearsal_answer, remember,
  scores, spots_json, store_old_show,
}

with test_tabs

const link_to_rehearsal = "/?show=412&heap=1&along=130&height=90&view=lamp"

test "a link opens a heap that was tried in an earlier version, and other tabs get that try" {
  tab = open_blank_tab()
  store_old_show(tab, spots_json([guess]))
  tab.visit(link_to_rehearsal)
  expect chosen_view(tab) == "Through the lamp" and notices(tab).is_empty()
  expect tab.texts(css(".points b, .worth")) == ["77", "worth 56"]
  expect scores(open_show(show: 412)) == "77 – – – – 77"
}

test "a link opens with the saved try that replaces an earlier version's, and says so once" {
  tab = open_blank_tab()
  store_old_show(tab, spots_json([rehearsal_answer]))
  remember(tab, [guess])
  tab.visit(link_to_rehearsal)
  expect chosen_view(tab) == "Through the lamp" and notices(tab) == [overruled]
  expect tab.texts(css(".points b, .worth")) == ["77", "worth 56"]
  tab.reload()
  expect tab.texts(css(".points b")) == ["77"] and notices(tab).is_empty()
}

test "a link to an untried heap and a replaced try each get their notice, in that order" {
  tab = open_blank_tab()
  store_old_show(tab, spots_json([rehearsal_answer]))
  remember(tab, [guess])
  tab.visit(link_to_rehearsal.replace("heap=1", "heap=2"))
  untried = "You haven't tried the matinee's heap yet. Open that link again once you have."
  expect notices(tab) == [overruled, untried]
}

test "an earlier version's saved show is taken up, unless it's one that nobody could have played" {
  spot = `{"along":-131,"height":108}`
  (show, spots, acts) = each(
    (7, spot, "100 – – – –"),
    (0, spot, "– – – – –"),
    (7, `{"along":0,"height":0}`, "– – – – –"),
    (7, [spot; 6].join(","), "– – – – –"),
  )
  tab = open_tab("/")
  store_old_show(tab, "[{spots}]", show: show)
  tab.reload()
  expect tab.texts(css(".acts b")).join(" ") == acts
}

test "the last version's show, best total and sound setting are kept" {
  tab = open_blank_tab()
  tab.store(:local, "junk-pile", `{"best_total":321,"has_sound":false}`)
  store_old_show(tab, spots_json([guess; 5]))
  (opened, address) = each(("/", "/?show=412"), ("/?show=7", "/?show=7"))
  tab.visit(opened)
  expect tab.address() == address
  tab.visit("/")
  expect scores(tab) == "– – – – – 0"

  other = open_show(show: 412)
  expect scores(other).starts_with("77 ") and other.is_visible(played_before)
  expect other.has_text(css(".finale"), "Your best is 321.")
    and other.is_visible("Turn the sound on")
}
