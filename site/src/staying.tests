// The show leaves an animal that's being played with.
import test_tabs { becomes_true, css, wait }
import ./looking { drag_through, open_page }

with test_tabs

const octopus = "Cardigan for an Octopus"
const giraffe = "Cardigan for a Giraffe with Extra Legs"

test "the octopus stays once it's been given a ball or a collar" {
  set_time_limit(480s)
  tab = open_page(is_drawn: false)
  drag_through(tab, [each((-54.0, 192.0), (180.0, 50.0))])
  tab.click("Hurry")
  wait(2m)
  expect tab.texts(css("h1")) == [octopus] and tab.is_visible("Cast off")

  // The show starts again, and goes on by itself.
  tab.click("Surprise me")
  expect tab.is_visible(giraffe)
  expect becomes_true(60s, () => tab.is_visible("Cardigan for a Lopsided Starfish"))
}

test "the show waits while the written pattern is open" {
  set_time_limit(480s)
  tab = open_page(is_drawn: false)
  tab.click("Hurry")
  tab.click("Pattern")
  wait(1m)
  expect tab.texts(css("h1")) == [octopus]
  if each(true, false) { tab.click("Close") } else { tab.press("escape") }
  expect becomes_true(15s, () => tab.is_visible(giraffe))
}
