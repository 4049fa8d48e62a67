// A drag that never touches the paper does nothing.
import test_tabs { BrowserTab, css, wait }
import ./testing/hands { Hand, Place, drag_through, press_times }
import ./testing/rail { names_in_wardrobe }
import ./testing/tabs { laptop, open_page }
import ./testing/words {
  crayon_is_drawing, expect_show_to_go_on, giraffe, octopus, starfish, tally,
}

with test_tabs

const slip = [(-54.0, 130.0), (-46.0, 122.0)]

// The crayon only places a collar once it has drawn every leg.
test "after a slip on the cloth the crayon finishes the giraffe, and the starfish follows" {
  set_time_limit(480s)
  tab = open_page(is_drawn: false, window: laptop)
  tab.click("Surprise me")
  wait(2s)
  drag_through(tab, slip)
  expect tab.is_visible(crayon_is_drawing)
  expect_show_to_go_on(tab, starfish)
  expect names_in_wardrobe(tab) == []
}

test "after a slip beside the opening octopus, the giraffe follows" {
  set_time_limit(480s)
  tab = open_page(is_drawn: false, window: laptop)
  drag_through(tab, slip)
  expect_show_to_go_on(tab, giraffe)
}

// A scribble, a closed loop, a graze along the edge, a cut past a corner and a lap of the sheet.
const slips: List<List<Place>> = [
  [(-54, 130), (-20, 90), (-90, 100), (-15, 130)],
  [(-54, 130), (-20, 100), (-90, 100), (-54, 130)],
  [(-1, 20), (-1, 220)],
  [(-20, 5), (5, -20)],
  [(-5, -5), (365, -5), (365, 245), (-5, 245), (-5, -5)],
]

fn slip_in_every_way(tab: BrowserTab) {
  for places in slips {
    drag_through(tab, places)
    for is_interrupted in [false, true] {
      Hand.finger.trace(tab, places, pause_at_start: 200ms)
      if is_interrupted { tab.cancel_touch() } else { Hand.finger.lift(tab) }
    }
  }

  // The keys' crayon starts at (180, 120), and is left just off the paper.
  tab.focus(css("canvas"))
  press_times(tab, "up", 16)
  for key in ["space", "left", "left", "space", "tab"] { tab.press(key) }
}

test "no slip of any shape, by mouse, finger or keys, disturbs the crayon or the needles" {
  set_time_limit(480s)
  tab = open_page(is_drawn: false, window: laptop)
  slip_in_every_way(tab)
  expect tally(tab)[0].starts_with("Row") and tab.is_visible(octopus)
  expect_show_to_go_on(tab, giraffe)

  expect tab.is_visible(crayon_is_drawing)
  slip_in_every_way(tab)
  expect_show_to_go_on(tab, starfish)
  expect names_in_wardrobe(tab) == []
}
