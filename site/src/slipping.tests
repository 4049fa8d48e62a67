// A drag that never touches the paper does nothing.
import test_tabs { wait }
import ./looking { drag_through, expect_show_to_go_on, laptop, names_in_wardrobe, open_page }

with test_tabs

const slip = [(-54.0, 130.0), (-46.0, 122.0)]
const crayon_is_drawing = "Here comes somebody who's feeling the cold."

// The crayon only places a collar once it has drawn every leg.
test "after a slip on the cloth the crayon finishes the giraffe, and the starfish follows" {
  set_time_limit(480s)
  tab = open_page(is_drawn: false, window: laptop)
  tab.click("Surprise me")
  wait(2s)
  drag_through(tab, slip)
  expect tab.is_visible(crayon_is_drawing)
  expect_show_to_go_on(tab, "a Lopsided Starfish")
  expect names_in_wardrobe(tab) == []
}

test "after a slip beside the opening octopus, the giraffe follows" {
  set_time_limit(480s)
  tab = open_page(is_drawn: false, window: laptop)
  drag_through(tab, slip)
  expect_show_to_go_on(tab, "a Giraffe with Extra Legs")
}
