// What becomes of a touch when something else happens before it's lifted.
import test_tabs { BrowserTab, wait }
import ./testing/hands { Hand, Place, drag_through, draw_egg, place_of }
import ./testing/pixels { color_of, expect_sheet, hue, is_paper }
import ./testing/rail { in_wardrobe, names_in_wardrobe }
import ./testing/sheets { egg }
import ./testing/tabs { laptop, open_blank_sheet, open_page, skip }
import ./testing/words { expect_undo_to_empty, finish_knitting, is_snug, wait_for }

with test_tabs

// The egg begins at (270, 120), and is halfway round, at (90, 120), after its lower half.
const halfway = 16

fn go_slowly(tab: BrowserTab, places: [Place]) {
  for place in places {
    wait(50ms)
    Hand.finger.move(tab, place)
  }
}

test "a brush of a second finger ends a stroke, and the first draws no more" {
  set_time_limit(480s)
  tab = open_blank_sheet(window: laptop)
  oval = egg().map(place_of)
  Hand.finger.press(tab, oval[0])
  go_slowly(tab, oval[1..=halfway])
  Hand.other_finger.press(tab, (350, 230))
  Hand.other_finger.lift(tab)
  go_slowly(tab, oval[halfway + 1..])
  Hand.finger.lift(tab)

  expect_sheet(tab, [], [(180, 120), (180, 60)])
  expect not is_paper(color_of(tab, 180, 180)) and tab.is_disabled("Zoom out")
  expect_undo_to_empty(tab)
}

test "a touch that the browser cancels leaves its line, which is kept but isn't colored in" {
  set_time_limit(480s)
  tab = open_blank_sheet(window: laptop)
  oval = egg().map(place_of)
  Hand.finger.press(tab, oval[0])
  go_slowly(tab, oval[1..])
  tab.cancel_touch()
  expect_sheet(tab, [(180, 180)], [(180, 120)])
  expect names_in_wardrobe(tab) == ["Your Creature"]

  drag_through(tab, [(180, 120)])
  finish_knitting(tab)
  expect tab.is_visible(is_snug)
  skip(tab, 0s)
  expect not is_paper(color_of(tab, 180, 120))
}

// Both eggs are half done, and have a ball with the same id in the middle of their baskets.
test "a ball that's held while the sheet is changed isn't taken from the next one" {
  set_time_limit(480s)
  tab = open_page(is_drawn: false, window: laptop)
  for _ in 0..2 {
    tab.click("Draw my own")
    draw_egg(tab)
    drag_through(tab, [(180, 120)])
    wait_for(tab, "Row 2")
  }

  Hand.mouse.press(tab, (-54, 192))
  tab.press_in("Wardrobe", "enter")
  tab.press_in(in_wardrobe(2, ".choose"), "enter")
  skip(tab, 0s)
  before = hue(color_of(tab, -54, 192))
  Hand.mouse.lift(tab)
  skip(tab, 500ms)
  expect hue(color_of(tab, -54, 192)) == before

  drag_through(tab, [(-54, 192)])
  skip(tab, 500ms)
  expect hue(color_of(tab, -54, 192)) != before
}
