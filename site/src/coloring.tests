// A tap inside an outline colors it in.
import shading { vec2 }
import test_tabs { BrowserTab, css, wait }
import ./testing/hands { drag_through, place_of }
import ./testing/pixels { color_of, colors_down, is_paper, is_yellow_crayon }
import ./testing/sheets { hoop, pass_time, sheet_with }
import ./testing/tabs { open_blank_sheet, open_page, skip }
import ./testing/words {
  asks_for_collar, expect_undo_to_empty, finish_knitting, has_tally, your_creature,
}

with test_tabs

fn open_hoop() -> BrowserTab {
  tab = open_blank_sheet()
  for stroke in hoop() { drag_through(tab, stroke.map(place_of)) }
  tab
}

test "a tap in the middle of a hoop gives it a collar, and one Undo takes that back" {
  set_time_limit(480s)
  tab = open_hoop()
  expect tab.is_visible(asks_for_collar)
  drag_through(tab, [(180, 120)])
  wait(2s)
  expect has_tally(tab)

  // This goes across the place where the inside of the line was.
  skip(tab, 0s)
  expect colors_down(tab, 230, 75, 90).all(is_yellow_crayon)

  tab.click("Undo")
  expect tab.is_visible(asks_for_collar)
  skip(tab, 1s)
  expect is_paper(color_of(tab, 180, 120)) and is_yellow_crayon(color_of(tab, 180, 180))
}

test "a hoop that's tapped on its line is a doughnut, until it's tapped inside" {
  set_time_limit(480s)
  tab = open_hoop()
  drag_through(tab, [(92, 120)])
  doughnut = finish_knitting(tab)
  drag_through(tab, [(180, 120)])
  expect not has_tally(tab) and finish_knitting(tab) != doughnut
  tab.click("Undo")
  expect finish_knitting(tab) == doughnut
}

test "a tap colors in one half of a hoop, and Enter the other" {
  set_time_limit(480s)
  tab = open_hoop()
  drag_through(tab, [(180, 60), (180, 180)])
  drag_through(tab, [(135, 120)])
  skip(tab, 1s)
  expect is_yellow_crayon(color_of(tab, 160, 85)) and is_paper(color_of(tab, 225, 120))

  tab.set_gpu_drawing(false)
  tab.focus(css("canvas"))
  for key in ["right", "right", "right", "right", "right", "right", "enter"] { tab.press(key) }
  skip(tab, 1s)

  // There'd be a face here if the collar had moved.
  expect colors_down(tab, 218, 105, 135).all(is_yellow_crayon)
}

test "the sheet's edge doesn't shut a patch in" {
  set_time_limit(480s)
  tab = open_blank_sheet()
  drag_through(tab, [(100, 1), (100, 80), (260, 80), (260, 1)])
  drag_through(tab, [(180, 40)])
  expect tab.is_visible(asks_for_collar)
  expect_undo_to_empty(tab)
}

test "a tap on a ball that lies over a hollow only snips it" {
  set_time_limit(480s)
  tab = open_hoop()
  drag_through(tab, [(92, 120)])
  wait(4s)

  // A twin of the page's world says where the ball has landed.
  var twin = sheet_with(hoop(), sheet_number: 1)
  twin.tap(vec2(92, 120))
  pass_time(edit twin, 4s)
  ball = twin.needles()
      .map(pair => pair.ball.at)
      .first_where(at => { twin.drawing.body.with_tapped_patch_filled(at) is not none })
    else panic("no ball lies over the hollow")

  drag_through(tab, [place_of(ball)])
  expect has_tally(tab)
  drag_through(tab, [(220, 120)])
  expect not has_tally(tab)
}

test "coloring in the show's doughnut makes it yours" {
  set_time_limit(480s)
  tab = open_page(is_drawn: false)
  for _ in 0..4 { tab.click("Surprise me") }
  wait(5s)
  expect tab.is_visible("Cardigan for a Walking Doughnut")
  drag_through(tab, [(180, 85)])
  expect tab.is_visible(your_creature)

  // Two more animals don't push it off the table.
  for _ in 0..3 {
    tab.click("Surprise me")
    wait(2s)
  }

  drag_through(tab, [(-54, 104)])
  tab.click("Undo")
  skip(tab, 1s)
  expect is_paper(color_of(tab, 180, 85))
}
