// Whatever the pointer can do on the table, the keyboard can too.
import test_tabs { BrowserTab, css, wait }
import ./testing/hands { drag_through, press_times }
import ./testing/pixels { color_of, hue, is_cloth }
import ./testing/tabs { laptop, open_blank_sheet, open_page, skip }
import ./testing/words { finish_knitting, has_tally, is_snug, octopus, tally, wait_for }

with test_tabs

test "Tab reaches the table" {
  set_time_limit(480s)
  tab = open_page(is_drawn: false)
  tab.press("tab")
  expect tab.is_focused(css("canvas"))
}

fn open_table() -> BrowserTab {
  tab = open_page(is_drawn: false)
  tab.press("tab")
  tab
}

test "keys draw a creature and place its collar" {
  set_time_limit(480s)
  tab = open_table()
  expect tab.is_visible("Arrows move, Space starts or stops drawing, and Enter taps.")
  tab.press_in("Draw my own", "enter")
  tab.press_in(css("canvas"), "space")
  press_times(tab, "left", 15)
  tab.press("space")
  press_times(tab, "down", 5)
  press_times(tab, "up", 5)
  tab.press("enter")

  // It's the worm that the pointer draws in app.tests, with its collar at the same end.
  wait(22s)
  expect tally(tab) == ["Cast off", "84 stitches, 3.4 m of yarn"]
}

test "keys bring back a sheet" {
  set_time_limit(480s)
  tab = open_table()
  tab.press_in("Draw my own", "enter")
  tab.focus(css("canvas"))
  press_times(tab, "left", 29)
  press_times(tab, "up", 10)
  expect not has_tally(tab)
  tab.press("enter")
  expect has_tally(tab)
}

test "keys choose a ball" {
  set_time_limit(480s)
  tab = open_table()
  press_times(tab, "left", 29)
  press_times(tab, "down", 9)
  skip(tab, 0s)
  before = hue(color_of(tab, -57, 192))
  tab.press("enter")
  skip(tab, 500ms)
  expect hue(color_of(tab, -57, 192)) != before
}

test "keys zoom in and look around" {
  set_time_limit(480s)
  tab = open_table()
  press_times(tab, "+", 2)
  skip(tab, 0s)
  expect not is_cloth(color_of(tab, -50, 100))
  tab.set_gpu_drawing(false)
  tab.press("space")
  expect tab.is_visible(octopus) and tab.is_visible("Arrows look around, and 0 zooms out.")
  press_times(tab, "left", 20)
  skip(tab, 0s)
  expect is_cloth(color_of(tab, -50, 100))
}

test "leaving the table lifts the crayon, so the needles don't wait for ever" {
  set_time_limit(480s)
  tab = open_table()
  tab.press("space")
  wait(4s)
  expect not has_tally(tab)
  tab.press("tab")
  wait(4s)
  expect has_tally(tab)
}

test "a dot that's given a collar is all face, until it has a limb to dress" {
  set_time_limit(480s)
  tab = open_blank_sheet(window: laptop)
  tab.focus(css("canvas"))
  for key in ["space", "space", "enter", "tab"] { tab.press(key) }
  wait(5s)
  expect tab.is_visible("It's all face! Draw it something to dress.")
  expect tally(tab) == ["Cast off", "0 stitches, 0.0 m of yarn"]
  drag_through(tab, [(180, 120), (300, 120)])
  finish_knitting(tab)
  expect tab.is_visible(is_snug)
}

test "README.md's first creature comes out as it says, in a window of either shape" {
  set_time_limit(480s)
  tab = open_blank_sheet(window: each(laptop, (800, 1000)))
  tab.click(css("canvas"))
  tab.press("space")
  press_times(tab, "left", 15)
  for key in ["space", "enter"] { tab.press(key) }
  wait_for(tab, "Row 1", within: 3s)
  expect tally(tab) == ["Row 1", "0 + 3 − 0 = 3 stitches"]
  wait(15s)
  expect tally(tab)[0].starts_with("Row")
  expect finish_knitting(tab, hurries: false, within: 5s)
    == ["Cast off", "84 stitches, 3.4 m of yarn"]
  tab.click("Pattern")
  expect tab.texts(css("td.directions"))[0] == "cast on 3"
}
