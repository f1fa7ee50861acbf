import test_tabs { becomes_true, wait }
import ./helpers { light_from, open_show }
import ./rail { Spot }

type Silent {}

Silent is Speaker {
  fn play(self, _pitch: F64, _delay: F64, _ring: F64) {}
  fn hush(self) {}
}

with test_tabs, Speaker = Silent {}

const guess = Spot { along: 110, height: 116 }

test "the reveal has a click and then a tune, but no note starts while the sound is off" {
  tab = open_show(show: 412)
  has_sound = each(false, true)
  if not has_sound { tab.click("Turn the sound off") }
  light_from(tab, guess)
  wait(3s)
  expect Speaker.play.calls.size == (if has_sound { 2 } else { 0 })
  wait(10s)
  expect tab.is_enabled("Next heap")
  expect Speaker.play.calls.size == (if has_sound { 2 + 17 } else { 0 })
}

test "turning the sound off in another tab cuts off this one's tune" {
  (playing, other) = (open_show(show: 412), open_show())
  light_from(playing, guess)
  expect becomes_true(10s, () => Speaker.play.calls.size == 2 + 17)
  hushes = Speaker.hush.calls.size
  other.click("Turn the sound off")

  // Each tab has its own speaker to hush.
  expect Speaker.hush.calls.size == hushes + 2
}
