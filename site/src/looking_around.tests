// A pinch only zooms, and a drag while zoomed in only moves the table.
import shading { Rgb, vec2 }
import test_tabs { BrowserTab, css, wait }
import ./testing/hands { Hand, Place, drag_through, draw_egg, lift_both_fingers, pinch, place_of }
import ./testing/pixels { color_of, is_dyed, is_paper, is_yellow_crayon }
import ./testing/sheets { egg, knit_until, sheet_with }
import ./testing/tabs { laptop, open_blank_sheet, open_page, open_worm, skip, twin_after }
import ./testing/words {
  asks_for_collar, expect_show_to_go_on, expect_undo_to_empty, finish_knitting, giraffe, has_tally,
  heading, octopus, offers_a_look, tally, wait_for,
}

with test_tabs

test "a pinch zooms in, and then a drag moves the table without drawing" {
  set_time_limit(480s)
  tab = open_worm()
  expect is_paper(color_of(tab, 100, 72))
  pinch(tab, ((90, 60), (110, 60)), ((70, 60), (130, 60)))
  wait(200ms)
  expect is_yellow_crayon(color_of(tab, 100, 72))

  drag_through(tab, [(100, 60), (100, 140)])
  wait(200ms)
  expect is_paper(color_of(tab, 100, 72)) and is_yellow_crayon(color_of(tab, 100, 152))
}

// Fingers never land together, and the first one slips before the second arrives.
fn pinch_clumsily(tab: BrowserTab, first: Place, second: Place, slip: F64) {
  (dx, dy) = ((second.0 - first.0) / 10, (second.1 - first.1) / 10)
  apart = ((first.0 - dx, first.1 - dy), (second.0 + dx, second.1 + dy))
  pinch(tab, (first, second), apart, lag: 60ms, slip: slip)
  wait(200ms)
}

test "a pinch whose first finger slips doesn't unravel the cardigan" {
  set_time_limit(480s)
  tab = open_page(is_drawn: false)
  pinch_clumsily(tab, (180, 120), (280, 60), 10)
  expect has_tally(tab)
}

test "a pinch zooms and never draws, wherever its fingers land" {
  set_time_limit(480s)
  tab = open_page(is_drawn: false)

  // These are on the creature, the paper, the cloth and a ball.
  places = [(180.0, 120.0), (20.0, 20.0), (-50.0, 100.0), (-54.0, 192.0)]
  for slip in [0.0, 10.0] {
    for first in places {
      for second in places.filter(place => place != first) {
        pinch_clumsily(tab, first, second, slip)
        expect tab.is_visible(octopus) and has_tally(tab)
        expect tab.is_enabled("Show all")
        tab.click("Show all")
      }
    }
  }
}

test "the page doesn't say that a drag draws while it moves the table" {
  set_time_limit(480s)
  tab = open_blank_sheet()
  expect_zoom_to_change_hint(tab)
  drag_through(tab, [(40, 60), (100, 60)])
  expect_zoom_to_change_hint(tab)
  drag_through(tab, [(40, 60)])
  expect_zoom_to_change_hint(tab)
  finish_knitting(tab, hurries: false, within: 30s)
  expect_zoom_to_change_hint(tab)
}

fn expect_zoom_to_change_hint(tab: BrowserTab) {
  tab.click("Zoom in")
  expect tab.is_visible(offers_a_look)
  tab.click("Show all")
  expect not tab.is_visible(offers_a_look)
}

test "a pinch that begins on a ball doesn't keep the octopus on the table" {
  set_time_limit(480s)
  tab = open_page(is_drawn: false, window: laptop)
  pinch(tab, ((-54, 192), (60, 150)), ((-80, 202), (110, 130)), lag: 100ms)
  tab.click("Show all")
  expect_show_to_go_on(tab, giraffe)
}

// Doubles the table's size, and leaves this place where it was.
fn zoom_about(tab: BrowserTab, x: F64, y: F64) {
  pinch(tab, ((x + 50, y), (x - 25, y)), ((x + 100, y), (x - 50, y)))
}

fn shows_yarn(tab: BrowserTab, x: F64, y: F64, yarn: Rgb) -> Bool {
  skip(tab, 200ms)
  seen = color_of(tab, x, y)
  tab.set_gpu_drawing(false)
  is_dyed(seen, yarn)
}

test "while zoomed in, a drag from a ball moves the table, and a tap takes the ball" {
  set_time_limit(480s)
  tab = open_blank_sheet(window: laptop)
  draw_egg(tab)
  drag_through(tab, [(180, 120)])
  wait_for(tab, "Row 3", within: 30s)

  // A twin of the page's world says which ball is in the middle of the basket.
  var twin = sheet_with([egg()], sheet_number: 1)
  twin.tap(vec2(180, 120))
  knit_until(edit twin, now => now.outfit.worn()?.knitting.rows.size == 3)
  ball = twin.basket.on_top[7].yarn.color

  zoom_about(tab, -54, 192)
  expect shows_yarn(tab, -54, 192, ball) and not shows_yarn(tab, -9, 192, ball)
  drag_through(tab, [(-54, 192), (-30, 192), (-9, 192)])
  expect shows_yarn(tab, -9, 192, ball)
  drag_through(tab, [(-9, 192)])
  expect not shows_yarn(tab, -9, 192, ball)
}

type Look =
  | mouse_drag
  | finger_drag
  | drag_that_outlasts_the_zoom
  | pinch_by_second_finger
  | slipping_pinch
  | slow_pinch
  | interrupted_pinch

// Each begins at the place, with the whole table in sight.
fn Look.take_from(self, tab: BrowserTab, at: Place) {
  near = (at.0 + 10, at.1 - 10)
  far = (at.0 + 40, at.1 - 30)
  other = (at.0 + 70, at.1)
  match self {
    :mouse_drag => {
      zoom_about(tab, at.0, at.1)
      drag_through(tab, [at, near, far])
    }
    :finger_drag | :drag_that_outlasts_the_zoom => {
      zoom_about(tab, at.0, at.1)
      Hand.finger.press(tab, at)
      Hand.finger.move(tab, near)
      if self == :drag_that_outlasts_the_zoom { tab.press_in(css("canvas"), "0") }
      Hand.finger.move(tab, far)
      Hand.finger.lift(tab)
    }
    :pinch_by_second_finger => {
      Hand.finger.press(tab, other)
      Hand.other_finger.press(tab, at)
      lift_both_fingers(tab)
    }
    :slipping_pinch | :slow_pinch | :interrupted_pinch => {
      Hand.finger.press(tab, at)
      if self == :slipping_pinch { Hand.finger.move(tab, near) }
      if self == :slow_pinch { wait(400ms) }
      Hand.other_finger.press(tab, other)
      Hand.other_finger.move(tab, (other.0 + 30, other.1))
      if self == :interrupted_pinch { tab.cancel_touch() } else { lift_both_fingers(tab) }
    }
  }

  tab.press_in(css("canvas"), "0")
}

// The show only goes on from an animal that nobody has drawn on, or given a collar or a ball.
test "no way of looking around changes anything, wherever it begins" {
  set_time_limit(480s)
  tab = open_page(is_drawn: false)
  wait(1800ms)
  in_use = twin_after(20).needles()[0].ball.at

  // The others are a ball in the basket, the creature, the paper and the cloth.
  for at in [place_of(in_use), (-54, 192), (180, 120), (20, 60), (-50, 100)] {
    for look in Look.all { look.take_from(tab, at) }
  }

  expect tally(tab)[0].starts_with("Row") and tab.is_visible(octopus)
  expect_show_to_go_on(tab, giraffe)
}

test "the show waits for as long as the table is zoomed in" {
  set_time_limit(480s)
  tab = open_page(is_drawn: false, window: laptop)
  tab.click("Zoom in")
  expect finish_knitting(tab, hurries: false) == ["Cast off", "1,291 stitches, 52.8 m of yarn"]
  wait(1m)
  expect heading(tab) == octopus
  tab.click("Show all")
  wait_for(tab, giraffe, within: 1s)
}

fn scroll_times(tab: BrowserTab, pixels: F64, times: Int) {
  for _ in 0..times { tab.scroll_by(css("canvas"), 0, pixels) }
}

test "the wheel zooms all the way in and out again, and draws nothing" {
  set_time_limit(480s)
  tab = open_blank_sheet(window: laptop)
  draw_egg(tab)
  scroll_times(tab, -300, 1)
  expect tab.is_visible(offers_a_look)
  scroll_times(tab, -300, 12)
  expect tab.is_disabled("Zoom in")
  scroll_times(tab, 300, 12)
  expect tab.is_disabled("Zoom out") and tab.is_visible(asks_for_collar)
  expect_undo_to_empty(tab)
}
