import test_tabs { becomes_true, css, wait }
import ./helpers { guess, open_show, place_lamp, reading }

test "the panel's heading follows the reveal" with test_tabs {
  set_time_limit(120s)
  tab = open_show(show: 412)
  title = css(".panel h2")
  place_lamp(tab, guess)
  expect tab.texts(title) == ["Where does the lamp stand?"]
  tab.click("Switch on the lamp")
  expect tab.texts(title) == ["Here's your shadow"]
  wait(3s)
  expect tab.is_visible(css(".verdict")) and tab.texts(title) == ["Here's your shadow"]

  expect becomes_true(5s, () => reading(tab) != "The lamp is 110 cm right, 116 cm high.")
  expect tab.texts(title) == ["And here's the sculptor's"]
  expect becomes_true(5s, () => tab.is_enabled("Next heap"))
  expect tab.texts(title) == ["Now try the lamp anywhere"]
}
