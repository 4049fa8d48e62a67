// A pinch only zooms, and a drag while zoomed in only moves the table.
import shading { Rgb, vec2 }
import test_tabs { BrowserTab, becomes_true, css, wait }
import ./fit/sketches { egg, sheet_with }
import ./looking {
  color_of, drag_through, draw_egg, expect_show_to_go_on, is_dyed, laptop, open_page, pixel_of,
  skip,
}

with test_tabs

const giraffe = "a Giraffe with Extra Legs"

fn touch(tab: BrowserTab, at: (F64, F64), finger: Int = 1) {
  (x, y) = pixel_of(tab, at.0, at.1)
  tab.finger_down(css("canvas"), x, y, finger: finger)
}

fn slide(tab: BrowserTab, to: (F64, F64), finger: Int = 1) {
  (x, y) = pixel_of(tab, to.0, to.1)
  tab.finger_move(css("canvas"), x, y, finger: finger)
}

fn lift_both(tab: BrowserTab) {
  for finger in 1..=2 { tab.finger_up(finger: finger) }
}

// Doubles the table's size, and leaves this place where it was.
fn zoom_about(tab: BrowserTab, x: F64, y: F64) {
  touch(tab, (x + 50, y))
  touch(tab, (x - 25, y), finger: 2)
  slide(tab, (x + 100, y))
  slide(tab, (x - 50, y), finger: 2)
  lift_both(tab)
}

test "a pinch that begins on a ball doesn't keep the octopus on the table" {
  set_time_limit(480s)
  tab = open_page(is_drawn: false, window: laptop)
  touch(tab, (-54, 192))
  wait(100ms)
  touch(tab, (60, 150), finger: 2)
  slide(tab, (-80, 202))
  slide(tab, (110, 130), finger: 2)
  lift_both(tab)
  tab.click("Show all")
  expect_show_to_go_on(tab, giraffe)
}

fn shows_yarn(tab: BrowserTab, x: F64, y: F64, yarn: Rgb) -> Bool {
  skip(tab, 200ms)
  seen = color_of(tab, x, y)
  tab.set_gpu_drawing(false)
  is_dyed(seen, yarn)
}

test "while zoomed in, a drag from a ball moves the table, and a tap takes the ball" {
  set_time_limit(480s)
  tab = open_page(is_drawn: false, window: laptop)
  tab.click("Draw my own")
  draw_egg(tab)
  drag_through(tab, [(180, 120)])
  expect becomes_true(30s, () => tab.is_visible("Row 3"))

  // A twin of the page's world says which ball is in the middle of the basket.
  var twin = sheet_with([egg()], sheet_number: 1)
  twin.tap(vec2(180, 120))
  while twin.knitter?.knitting.rows.size != 3 { twin.step(0.1) }
  ball = twin.basket.on_top[7].yarn.color

  zoom_about(tab, -54, 192)
  expect shows_yarn(tab, -54, 192, ball) and not shows_yarn(tab, -9, 192, ball)
  drag_through(tab, [(-54, 192), (-30, 192), (-9, 192)])
  expect shows_yarn(tab, -9, 192, ball)
  drag_through(tab, [(-9, 192)])
  expect not shows_yarn(tab, -9, 192, ball)
}
