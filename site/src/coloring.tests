// A tap inside an outline colors it in.
import math { pi }
import test_tabs { BrowserTab, css, wait }
import ./looking { drag_through, open_page }

with test_tabs

const asks_for_collar = "Add any number of limbs, then tap where its collar goes."

// An oval round (180, 120), with one stroke for its back and another for its belly.
fn open_hoop() -> BrowserTab {
  tab = open_page(is_drawn: false)
  tab.click("Draw my own")
  for start in [pi, 0.0] {
    angles = List.filled_by(17, step => start + pi * F64(step) / 16)
    drag_through(tab, angles.map(angle => (180 + 90 * angle.cos(), 120 + 60 * angle.sin())))
  }

  tab
}

test "a tap in the middle of a hoop gives it a collar, and one Undo takes that back" {
  set_time_limit(480s)
  tab = open_hoop()
  expect tab.is_visible(asks_for_collar)
  drag_through(tab, [(180, 120)])
  wait(2s)
  expect tab.count(css(".tally")) == 1

  tab.click("Undo")
  expect tab.is_visible(asks_for_collar)
}
