// What a reload, a second tab or a full browser does to a person's creatures.
import test_tabs { BrowserTab, becomes_true, css, wait }
import ./looking {
  color_of, drag_through, draw_egg, is_paper, is_yellow_crayon, open_page, pixel_of, reload, skip,
  tally,
}

with test_tabs

test "the page opens with the sheet that was on the table, or else with the show" {
  set_time_limit(480s)
  tab = open_page(is_drawn: false)
  tab.click("Draw my own")
  draw_egg(tab)
  drag_through(tab, [(180, 120)])
  tab.click("Hurry")
  expect becomes_true(60s, () => tab.is_visible("Cast off"))
  dressed = tally(tab)
  reload(tab)
  expect tab.is_visible("Cardigan for Your Creature") and tally(tab) == dressed

  tab.click("Draw my own")
  reload(tab)
  expect tab.is_visible("Cardigan for an Octopus")
  drag_through(tab, [(-54, 34)])
  expect tally(tab) == dressed
}

test "half-done knitting carries on after a reload, and ends as it would have" {
  set_time_limit(480s)
  tab = open_page(is_drawn: false)
  tab.click("Draw my own")
  draw_egg(tab)
  tab.click("Fine")
  drag_through(tab, [(180, 120)])
  expect becomes_true(60s, () => tab.is_visible("Row 15"))
  reload(tab, after: 0s)

  // A row takes well over two seconds here.
  expect tally(tab)[0] is "Row 14" | "Row 15"
  tab.click("Hurry")
  expect becomes_true(60s, () => tab.is_visible("Cast off"))
  resumed = tally(tab)

  tab.click("Draw my own")
  draw_egg(tab)
  drag_through(tab, [(180, 120)])
  expect becomes_true(60s, () => tab.is_visible("Cast off"))
  expect tally(tab) == resumed
}

test "a reload loses a stroke that's being drawn, but not the one just before it" {
  set_time_limit(480s)
  tab = open_page(is_drawn: false)
  tab.click("Draw my own")
  drag_through(tab, [(40, 60), (160, 60)])
  tab.pointer_down()
  (x, y) = pixel_of(tab, 160, 200)
  tab.point_at(css("canvas"), x, y)
  reload(tab)
  tab.pointer_up()
  skip(tab, 0s)
  expect is_yellow_crayon(color_of(tab, 100, 60)) and is_paper(color_of(tab, 160, 150))
}

test "a tab that's left on the show doesn't change which sheet the page opens with" {
  set_time_limit(480s)
  idle = open_page(is_drawn: false)
  idle.click("Hurry")
  tab = open_page(is_drawn: false)
  tab.click("Draw my own")
  draw_egg(tab)
  expect becomes_true(30s, () => not idle.is_visible("Cardigan for an Octopus"))
  reload(tab)
  expect tab.is_visible("Cardigan for Your Creature")
}
