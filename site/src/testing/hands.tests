// Works the mouse, the fingers and the keys.
import shading { Vec2 }
import test_tabs { BrowserTab, css, wait }
import ./pixels { pixel_of }
import ./sheets { egg }

// This is in the sheet's cells, unless it's said to be a pixel.
pub type Place = (F64, F64)

pub fn place_of(at: Vec2) -> Place { (F64(at.x), F64(at.y)) }

pub type Hand = mouse | finger | other_finger

fn Hand.finger_number(self) -> Int {
  if self == :other_finger { 2 } else { 1 }
}

// The pixel is measured from the target's corner.
fn Hand.press_on(self, tab: BrowserTab, target: Str, pixel: Place) {
  if self == :mouse {
    tab.point_at(target, pixel.0, pixel.1)
    tab.pointer_down()
  } else {
    tab.finger_down(target, pixel.0, pixel.1, finger: @finger_number())
  }
}

pub fn Hand.press(self, tab: BrowserTab, at: Place) {
  @press_on(tab, css("canvas"), pixel_of(tab, at.0, at.1))
}

pub fn Hand.move(self, tab: BrowserTab, to: Place) {
  (x, y) = pixel_of(tab, to.0, to.1)
  if self == :mouse {
    tab.point_at(css("canvas"), x, y)
  } else {
    tab.finger_move(css("canvas"), x, y, finger: @finger_number())
  }
}

pub fn Hand.lift(self, tab: BrowserTab) {
  if self == :mouse { tab.pointer_up() } else { tab.finger_up(finger: @finger_number()) }
}

// Presses at the first place, and is still down at the last.
pub fn Hand.trace(self, tab: BrowserTab, places: [Place], pause_at_start: Duration = 0s) {
  @press(tab, places[0])
  if pause_at_start > 0s { wait(pause_at_start) }
  for place in places[1..] { @move(tab, place) }
}

// Clicks or taps whatever is in front at a pixel, which is measured from the window's corner.
pub fn Hand.click(self, tab: BrowserTab, pixel: Place, held: Duration = 0s) {
  front = css(if tab.count(css("dialog")) > 0 { "dialog" } else { "main" })
  box = tab.bounding_box(front)
  @press_on(tab, front, (pixel.0 - box.x, pixel.1 - box.y))
  wait(held)
  @lift(tab)
}

// The mouse presses at the first place, and lets go at the last. With only one, that's a tap.
pub fn drag_through(tab: BrowserTab, places: [Place]) {
  Hand.mouse.trace(tab, places)
  Hand.mouse.lift(tab)
}

pub fn draw_egg(tab: BrowserTab) { drag_through(tab, egg().map(place_of)) }

// The first finger may slip some cells down the sheet, while the other lags behind it.
pub fn pinch(
  tab: BrowserTab,
  from: (Place, Place),
  to: (Place, Place),
  lag: Duration = 0s,
  slip: F64 = 0,
) {
  (first, second) = from
  Hand.finger.trace(tab, [first, (first.0, first.1 + slip)])
  if lag > 0s { wait(lag) }
  Hand.other_finger.press(tab, second)
  Hand.finger.move(tab, to.0)
  Hand.other_finger.move(tab, to.1)
  lift_both_fingers(tab)
}

pub fn lift_both_fingers(tab: BrowserTab) {
  for hand in [Hand.finger, :other_finger] { hand.lift(tab) }
}

// The keys' crayon starts at (180, 120), and an arrow moves it by eight cells.
pub fn press_times(tab: BrowserTab, key: Str, times: Int) {
  for _ in 0..times { tab.press(key) }
}
