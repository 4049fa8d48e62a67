// A pinch only zooms, and a drag while zoomed in only moves the table.
import shading { Rgb, vec2 }
import test_tabs { BrowserTab, css, wait }
import ./fit/sketches { egg, sheet_with }
import ./testing/hands { drag_through, draw_egg }
import ./testing/pixels { color_of, is_dyed, pixel_of }
import ./testing/tabs { laptop, open_page, skip, twin_after }
import ./testing/words { expect_show_to_go_on, giraffe, octopus, tally, wait_for }

with test_tabs

fn touch(tab: BrowserTab, at: (F64, F64), finger: Int = 1) {
  (x, y) = pixel_of(tab, at.0, at.1)
  tab.finger_down(css("canvas"), x, y, finger: finger)
}

fn slide(tab: BrowserTab, to: (F64, F64), finger: Int = 1) {
  (x, y) = pixel_of(tab, to.0, to.1)
  tab.finger_move(css("canvas"), x, y, finger: finger)
}

fn lift_both(tab: BrowserTab) {
  for finger in 1..=2 { tab.finger_up(finger: finger) }
}

// Doubles the table's size, and leaves this place where it was.
fn zoom_about(tab: BrowserTab, x: F64, y: F64) {
  touch(tab, (x + 50, y))
  touch(tab, (x - 25, y), finger: 2)
  slide(tab, (x + 100, y))
  slide(tab, (x - 50, y), finger: 2)
  lift_both(tab)
}

test "a pinch that begins on a ball doesn't keep the octopus on the table" {
  set_time_limit(480s)
  tab = open_page(is_drawn: false, window: laptop)
  touch(tab, (-54, 192))
  wait(100ms)
  touch(tab, (60, 150), finger: 2)
  slide(tab, (-80, 202))
  slide(tab, (110, 130), finger: 2)
  lift_both(tab)
  tab.click("Show all")
  expect_show_to_go_on(tab, giraffe)
}

fn shows_yarn(tab: BrowserTab, x: F64, y: F64, yarn: Rgb) -> Bool {
  skip(tab, 200ms)
  seen = color_of(tab, x, y)
  tab.set_gpu_drawing(false)
  is_dyed(seen, yarn)
}

test "while zoomed in, a drag from a ball moves the table, and a tap takes the ball" {
  set_time_limit(480s)
  tab = open_page(is_drawn: false, window: laptop)
  tab.click("Draw my own")
  draw_egg(tab)
  drag_through(tab, [(180, 120)])
  wait_for(tab, "Row 3", within: 30s)

  // A twin of the page's world says which ball is in the middle of the basket.
  var twin = sheet_with([egg()], sheet_number: 1)
  twin.tap(vec2(180, 120))
  while twin.knitter?.knitting.rows.size != 3 { twin.step(0.1) }
  ball = twin.basket.on_top[7].yarn.color

  zoom_about(tab, -54, 192)
  expect shows_yarn(tab, -54, 192, ball) and not shows_yarn(tab, -9, 192, ball)
  drag_through(tab, [(-54, 192), (-30, 192), (-9, 192)])
  expect shows_yarn(tab, -9, 192, ball)
  drag_through(tab, [(-9, 192)])
  expect not shows_yarn(tab, -9, 192, ball)
}

type Look =
  | mouse_drag
  | finger_drag
  | drag_that_outlasts_the_zoom
  | pinch_by_second_finger
  | slipping_pinch
  | slow_pinch
  | interrupted_pinch

// Each begins at the place, with the whole table in sight.
fn Look.take_from(self, tab: BrowserTab, at: (F64, F64)) {
  near = (at.0 + 10, at.1 - 10)
  far = (at.0 + 40, at.1 - 30)
  other = (at.0 + 70, at.1)
  match self {
    :mouse_drag => {
      zoom_about(tab, at.0, at.1)
      drag_through(tab, [at, near, far])
    }
    :finger_drag | :drag_that_outlasts_the_zoom => {
      zoom_about(tab, at.0, at.1)
      touch(tab, at)
      slide(tab, near)
      if self == :drag_that_outlasts_the_zoom { tab.press_in(css("canvas"), "0") }
      slide(tab, far)
      tab.finger_up()
    }
    :pinch_by_second_finger => {
      touch(tab, other)
      touch(tab, at, finger: 2)
      lift_both(tab)
    }
    :slipping_pinch | :slow_pinch | :interrupted_pinch => {
      touch(tab, at)
      if self == :slipping_pinch { slide(tab, near) }
      if self == :slow_pinch { wait(400ms) }
      touch(tab, other, finger: 2)
      slide(tab, (other.0 + 30, other.1), finger: 2)
      if self == :interrupted_pinch { tab.cancel_touch() } else { lift_both(tab) }
    }
  }

  tab.press_in(css("canvas"), "0")
}

// The show only goes on from an animal that nobody has drawn on, or given a collar or a ball.
test "no way of looking around changes anything, wherever it begins" {
  set_time_limit(480s)
  tab = open_page(is_drawn: false)
  wait(1800ms)
  in_use = twin_after(20).needles()[0].ball.at

  // The others are a ball in the basket, the creature, the paper and the cloth.
  for at in [(F64(in_use.x), F64(in_use.y)), (-54, 192), (180, 120), (20, 60), (-50, 100)] {
    for look in Look.all { look.take_from(tab, at) }
  }

  expect tally(tab)[0].starts_with("Row") and tab.is_visible(octopus)
  expect_show_to_go_on(tab, giraffe)
}
