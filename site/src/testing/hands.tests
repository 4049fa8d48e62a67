// Works the mouse on the table. Places are in the sheet's cells.
import test_tabs { BrowserTab, css }
import ../fit/sketches { egg }
import ./pixels { pixel_of }

// Presses at the first place, and lets go at the last. With only one, that's a tap.
pub fn drag_through(tab: BrowserTab, places: [(F64, F64)]) {
  for index, (x, y) in places {
    (across, down) = pixel_of(tab, x, y)
    tab.point_at(css("canvas"), across, down)
    if index == 0 { tab.pointer_down() }
  }

  tab.pointer_up()
}

pub fn draw_egg(tab: BrowserTab) { drag_through(tab, egg().map(at => (F64(at.x), F64(at.y)))) }
