// A page test can't choose the page's random numbers, so this one has no page.
import page
import ./bookmark
import ./rail
import ./scorecard { Try }

with Storage = page.FakeStorage.new()

test "a new show is drawn again for as long as it's one that's remembered" {
  tried = Try { spot: rail.middle }
  expect bookmark.keep(7, [tried]) and bookmark.keep(412, [tried; 5])
  for show in [7, 412, 31] { Random.below.answer_next(show - 1) }
  expect bookmark.pick_new_show() == 31
}
