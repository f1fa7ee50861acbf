import test_tabs { becomes_true, wait }
import ./helpers { guess, light_from, open_show }

type Silent {}

Silent is Speaker {
  fn play(self, _pitch: F64, _delay: F64, _ring: F64) {}
  fn hush(self) {}
}

with test_tabs, Speaker = Silent {}

test "the reveal has a click and then a tune, but no note starts while the sound is off" {
  tab = open_show(show: 412)
  has_sound = each(false, true)
  if not has_sound { tab.click("Turn the sound off") }
  light_from(tab, guess)
  wait(3s)
  expect Speaker.play.calls.size == (if has_sound { 2 } else { 0 })
  wait(10s)
  expect tab.is_enabled("Next heap")
  expect Speaker.play.calls.size == (if has_sound { 2 + 17 } else { 0 })
}

test "a link to a view opens without a sound" {
  tab = open_show(show: 412)
  light_from(tab, guess)
  tab.visit("/?show=412&heap=1&along=-200&height=40&view=lamp")
  wait(10s)
  expect tab.is_visible("The lamp is 200 cm left, 40 cm high.") and Speaker.play.calls.size == 0
}

test "turning the sound off in another tab cuts off this one's tune" {
  (playing, other) = (open_show(show: 412), open_show())
  light_from(playing, guess)
  expect becomes_true(10s, () => Speaker.play.calls.size == 2 + 17)
  hushes = Speaker.hush.calls.size
  other.click("Turn the sound off")

  // Each tab has its own speaker to hush.
  expect Speaker.hush.calls.size == hushes + 2
}

type Muting = here | elsewhere | while_asleep

test "whenever and wherever the sound is turned off, notes are cut off and no more start" {
  set_time_limit(120s)
  tab = open_show(show: 412)
  light_from(tab, guess)

  // These fall before the click, before the tune, and during it.
  wait(each(1s, 3s, 5s))
  (notes, hushes) = (Speaker.play.calls.size, Speaker.hush.calls.size)
  muted = `{"has_sound":false}`
  match each(Muting.here, Muting.elsewhere, Muting.while_asleep) {
    :here => tab.click("Turn the sound off")
    :elsewhere => tab.store(:local, "junk-pile", muted)
    :while_asleep => {
      tab.hide()
      tab.store(:local, "junk-pile", muted, is_heard: false)
      tab.show()
    }
  }

  expect Speaker.hush.calls.size > hushes
  wait(8s)
  expect tab.is_enabled("Next heap") and Speaker.play.calls.size == notes
}

test "the sound stays off in a tab that couldn't save that, even after it's been hidden" {
  tab = open_show()
  tab.set_storage_full(true)
  tab.click("Turn the sound off")
  tab.hide()
  tab.show()
  expect tab.is_visible("Turn the sound on")
}
