import shading { Vec2, direction, srgb, vec2 }
import test_tabs { BrowserTab, TestColor, css, wait }
import ./testing/hands { Hand, drag_through, draw_egg }
import ./testing/pixels {
  color_of, colors_down, hue, hue_of, is_cloth, is_dyed, is_ink, is_paper, is_pink_crayon, is_steel,
  is_white, is_yellow_crayon,
}
import ./testing/tabs { laptop, open_blank_sheet, open_page, open_worm, skip, twin_after }
import ./testing/words {
  asks_for_collar, giraffe, has_tally, heading, is_pressed, is_snug, offers_balls, tally, wait_for,
}

with test_tabs

test "the first screen has an octopus on a sheet of paper" {
  set_time_limit(480s)
  tab = open_page()
  expect is_cloth(color_of(tab, -50, 20))
  expect is_paper(color_of(tab, 4, 236))
  expect is_pink_crayon(color_of(tab, 165, 125))
}

test "stripes of knitting spread over the body, and buttons are sewn on" {
  set_time_limit(480s)
  tab = open_page()
  skip(tab, 20s)
  chest = colors_down(tab, 170, 85, 125)
  expect not chest.any(is_pink_crayon) and not chest.any(is_paper)
  expect Set.of(chest.map(hue)).size >= 2

  // The loops catch the light, and there's shade between them.
  brightness = chest.map(color => max(color.r, max(color.g, color.b)))
  expect brightness.count(level => level > 160) >= 5 and brightness.any(level => level < 80)

  buttons = twin_after(1).outfit.worn()?.buttons else []
  expect buttons.size >= 3
  for button in buttons {
    expect colors_round(tab, button.at, 3.2, 4).all(color => is_dyed(color, srgb(0xc98a45)))
  }
}

fn colors_round(tab: BrowserTab, center: Vec2, radius: F32, count: Int) -> List<TestColor> {
  List.filled_by(count, step => {
    at = center + direction(6.283 * F32(step) / F32(count)) * radius
    color_of(tab, F64(at.x), F64(at.y))
  })
}

test "balls lie in a basket, and the one in use feeds a pair of needles" {
  set_time_limit(480s)
  tab = open_page()
  skip(tab, 1600ms)

  // The twin may be a frame ahead, so this is a moment when the ball has landed.
  twin = twin_after(20)
  pair = twin.needles()[0]
  expect (pair.ball.at - pair.ball.goal).length() < 1

  rim = color_of(tab, -54, 149)
  expect rim.r > rim.g > rim.b
  for ball in [pair.ball, twin.basket.on_top[2], twin.basket.on_top[7]] {
    expect hue(color_of(tab, F64(ball.at.x), F64(ball.at.y))) == hue_of(ball.yarn.color)
  }

  round_ball = colors_round(tab, pair.ball.at, pair.ball.radius + 3, 90)
  expect 1 <= round_ball.count(color => is_dyed(color, pair.ball.yarn.color)) <= 8
  expect colors_round(tab, pair.at, 20, 120).count(is_steel) >= 2
}

test "the face looks out of the collar, and grins once it's dressed" {
  set_time_limit(480s)
  tab = open_page()
  skip(tab, 1s)
  face = twin_after(14).face
  (eye, chin) = (face.at + vec2(9, -6), face.at + vec2(5, 13))
  expect colors_round(tab, eye, 6, 8).any(is_white) and colors_round(tab, eye, 6, 8).any(is_ink)
  expect is_pink_crayon(color_of(tab, F64(chin.x), F64(chin.y)))

  skip(tab, 36s)
  expect is_ink(color_of(tab, F64(chin.x), F64(chin.y)))
}

fn is_bare(tab: BrowserTab, x: F64) -> Bool { colors_down(tab, x, 57, 63).all(is_yellow_crayon) }

test "a drag draws a creature, and knitting spreads from a tap to a cuff" {
  set_time_limit(480s)
  tab = open_worm()
  expect is_bare(tab, 60) and is_bare(tab, 140) and is_paper(color_of(tab, 180, 120))

  // The first row shows while it's still on the needles, which are at its far end by now.
  drag_through(tab, [(40, 60)])
  wait(600ms)
  expect not has_tally(tab)
  expect not colors_down(tab, 52, 54, 58).any(is_yellow_crayon)

  skip(tab, 2400ms)
  expect not is_bare(tab, 60) and is_bare(tab, 140)
  tab.click("Hurry")
  skip(tab, 5s)

  // It's dancing by now. Its sleeve goes with it, and its bare tip moves about.
  expect colors_down(tab, 135, 48, 72).count(is_yellow_crayon) <= 1
  tip = skin_near_tip(tab)
  wait(400ms)
  expect [110.0, 125.0, 140.0].all(x => colors_down(tab, x, 48, 72).count(is_yellow_crayon) <= 1)
  expect tip.has(true) and tip != skin_near_tip(tab)
}

fn skin_near_tip(tab: BrowserTab) -> List<Bool> {
  List.filled_by(
    20,
    k => is_yellow_crayon(color_of(tab, F64(156 + k % 5 * 3), F64(52 + k / 5 * 5))),
  )
}

test "a new collar unravels the knitting, and it starts again from there" {
  set_time_limit(480s)
  tab = open_worm()
  drag_through(tab, [(40, 60)])
  skip(tab, 3s)
  drag_through(tab, [(160, 60)])
  skip(tab, 4s)
  expect is_bare(tab, 60) and not is_bare(tab, 135)

  // Undo brings the first cardigan back, and only then takes the worm away.
  tab.click("Undo")
  skip(tab, 500ms)
  expect not is_bare(tab, 60) and is_bare(tab, 140)
  tab.click("Undo")
  skip(tab, 1s)
  expect is_paper(color_of(tab, 135, 60))
}

test "the drawing and its knitting outlast the GPU" {
  set_time_limit(480s)
  tab = open_worm()
  drag_through(tab, [(40, 60)])
  skip(tab, 3s)
  tab.lose_gpu(missing_for: 3s)
  wait(3s)
  expect tab.is_visible("This page needs WebGPU.")
  skip(tab, 3s)
  expect is_bare(tab, 140) and not is_bare(tab, 60)
}

test "one finger draws, whether it flicks or takes its time" {
  set_time_limit(480s)
  tab = open_blank_sheet()
  Hand.finger.trace(tab, [(100, 60), (150, 60)])
  Hand.finger.lift(tab)
  tab.click("Undo")

  Hand.finger.trace(tab, [(100, 60), (150, 60)])
  wait(300ms)
  Hand.finger.move(tab, (200, 60))
  expect tab.is_enabled("Undo")
  Hand.finger.lift(tab)

  // The start of the stroke is there to put a collar on.
  drag_through(tab, [(100, 60)])
  expect tab.is_visible(offers_balls)
}

test "left alone, a crayon draws the next creature" {
  set_time_limit(480s)
  tab = open_page()
  tab.click("Hurry")
  skip(tab, 25s)
  expect heading(tab) == giraffe
  expect is_yellow_crayon(color_of(tab, 270, 135)) and is_paper(color_of(tab, 200, 40))
}

test "a crayon is seen for as long as it's drawing" {
  set_time_limit(480s)
  tab = open_worm()
  Hand.mouse.trace(tab, [(160, 60), (200, 100)])
  wait(200ms)
  expect not is_paper(color_of(tab, 224, 68))
  Hand.mouse.lift(tab)
  wait(200ms)
  expect is_paper(color_of(tab, 224, 68))
}

// The worm is 16 cells thick, which is three plump stitches or two chunky ones.
test "the page says what to do next, counts the stitches and writes out the pattern" {
  set_time_limit(480s)
  tab = open_worm()
  expect tab.is_visible(asks_for_collar)
  drag_through(tab, [(40, 60)])
  skip(tab, 500ms)
  expect tally(tab) == ["Row 1", "0 + 3 − 0 = 3 stitches"]

  // Three are cast on at 5 cm each, and the other 81 take 4 cm.
  skip(tab, 20s)
  expect tally(tab) == ["Cast off", "84 stitches, 3.4 m of yarn"]
  expect tab.is_visible(is_snug)

  tab.click("Pattern")
  expect tab.texts(css("thead th")) == ["Row", "Increases", "Decreases", "Stitches", "Directions"]
  expect tab.texts(css("tbody tr:first-child > *")) == ["1", "3", "0", "3", "cast on 3"]
  expect tab.texts(css("tbody tr:nth-child(2) > *")) == ["2", "0", "0", "3", "p3"]
  tab.click("Close")

  tab.click("Chunky")
  skip(tab, 2500ms)
  tab.click("Pattern")
  expect tab.texts(css("td.directions")) == ["cast on 2", "p2"]
}

test "the last sheet lies beside the new one, and a tap brings it back" {
  set_time_limit(480s)
  tab = open_worm()
  skip(tab, 1s)
  expect is_pink_crayon(color_of(tab, -54, 34)) and is_cloth(color_of(tab, -54, 104))

  drag_through(tab, [(-54, 34)])
  skip(tab, 1s)
  expect is_pink_crayon(color_of(tab, 165, 125)) and is_paper(color_of(tab, -54, 34))
}

test "a child's creature is still on the table after the crayon has drawn two more" {
  set_time_limit(480s)
  tab = open_blank_sheet()
  drag_through(tab, [(40, 60), (100, 60), (160, 60)])
  tab.click("Surprise me")
  tab.click("Hurry")
  wait_for(tab, "Cardigan for a Crab", within: 90s)

  // Only the child's has no collar yet.
  drag_through(tab, [(-54, 104)])
  expect tab.is_visible(asks_for_collar)
}

test "a sheet that's put away in mid-stroke still gets its cardigan" {
  set_time_limit(480s)
  tab = open_page(is_drawn: false)
  Hand.finger.trace(tab, [(180, 120), (205, 120)], pause_at_start: 300ms)
  tab.press_in("Draw my own", "enter")
  Hand.finger.lift(tab)

  drag_through(tab, [(-54, 34)])
  wait(5s)
  expect has_tally(tab)
}

test "touching a ball in the basket sends it to the needles, and doesn't draw" {
  set_time_limit(480s)
  tab = open_page()
  before = hue(color_of(tab, -54, 192))
  drag_through(tab, [(-54, 192), (10, 230), (20, 230)])
  skip(tab, 500ms)
  expect hue(color_of(tab, -54, 192)) != before and is_paper(color_of(tab, 15, 230))
}

test "an ear that dances past the sheet's edge is shown whole" {
  set_time_limit(480s)
  tab = open_blank_sheet()
  drag_through(tab, [(100, 160), (100, 9)])
  drag_through(tab, [(100, 160)])
  tab.click("Hurry")
  skip(tab, 12s)

  // A swing takes under two seconds, and the tip is only over the cloth for part of it.
  var has_skin = List<Bool>()
  for _ in 0..6 {
    skip(tab, 100ms)
    has_skin.push([96.0, 100.0, 104.0].any(x => is_yellow_crayon(color_of(tab, x, -1.5))))
    expect is_cloth(color_of(tab, 130, -1.5))
  }

  expect has_skin.has(true) and has_skin.has(false)
}

test "the zoom buttons cover no part of the table" {
  set_time_limit(480s)
  tab = open_page(is_drawn: false)
  (width, height) = each((956, 600), (1280, 720), (800, 1000))
  tab.resize(width, height)
  for button in ["Zoom in", "Zoom out", "Show all"] {
    expect not tab.bounding_box(button).overlaps(tab.bounding_box(css("canvas")))
  }
}

test "a small sheet is knitted on in its own size of stitch, which the next blank one then has" {
  set_time_limit(480s)
  tab = open_blank_sheet(window: laptop)
  draw_egg(tab)
  drag_through(tab, [(180, 120)])
  wait_for(tab, "Row 3")
  tab.click("Draw my own")
  tab.click("Chunky")
  wait(1m)
  drag_through(tab, [(-54, 34)])
  expect tally(tab)[0] == "Cast off" and is_pressed(tab, "Plump")
  tab.click("Draw my own")
  expect is_pressed(tab, "Plump")
}

test "the written pattern has the rows that there were when it was opened" {
  set_time_limit(480s)
  tab = open_blank_sheet(window: laptop)
  draw_egg(tab)
  tab.click("Pattern")
  expect tab.count(css("td.directions")) == 0 and tab.is_visible("Nothing has been knitted yet.")
  tab.click("Close")

  drag_through(tab, [(180, 120)])
  wait_for(tab, "Row 3")
  tab.click("Pattern")
  expect tab.count(css("td.directions")) == 3
  wait(10s)
  expect tab.count(css("td.directions")) == 3
  expect tally(tab)[0].strip_prefix("Row ")?.to_int() is some(row) and row > 3
}
