// Undo brings the cardigan back. play/history.tests has the same cases, stitch by stitch.
import test_tabs { BrowserTab, TestColor, wait }
import ./testing/hands { drag_through, draw_egg }
import ./testing/pixels { color_of, colors_down, is_paper, is_yellow_crayon }
import ./testing/rail { name_newest, names_in_wardrobe }
import ./testing/tabs { open_blank_sheet, open_page, reload, skip }
import ./testing/words {
  expect_undo_to_empty, finish_knitting, is_pressed, octopus, tally, wait_for, written_pattern,
}

with test_tabs

const middle = [(180.0, 120.0)]
const limb = [(260.0, 120.0), (350.0, 120.0)]

fn open_egg() -> BrowserTab {
  tab = open_blank_sheet()
  draw_egg(tab)
  tab
}

fn what_it_says(tab: BrowserTab) -> List<Text> { tally(tab) + written_pattern(tab) }

fn what_it_ends_as(tab: BrowserTab) -> List<Text> { finish_knitting(tab) + written_pattern(tab) }

fn dress(tab: BrowserTab) -> List<Text> {
  drag_through(tab, middle)
  what_it_ends_as(tab)
}

test "a stray stroke is undone, and the egg is dressed as it was" {
  set_time_limit(480s)
  tab = open_egg()
  drag_through(tab, middle)
  wait(3s)
  drag_through(tab, [(-54, 192)])
  dressed = what_it_ends_as(tab)
  drag_through(tab, limb)
  wait(500ms)
  expect tally(tab) == []
  tab.click("Undo")
  expect what_it_says(tab) == dressed and dressed[0] == "Cast off"
  skip(tab, 0s)
  expect is_paper(color_of(tab, 330, 120)) and not is_paper(color_of(tab, 250, 120))
}

test "a stray tap is undone, and only then the egg" {
  set_time_limit(480s)
  tab = open_egg()
  dressed = dress(tab)
  drag_through(tab, [(120, 120)])
  expect what_it_ends_as(tab) != dressed
  tab.click("Undo")
  expect what_it_says(tab) == dressed

  // The forehead is bare, where the second cardigan covered it.
  skip(tab, 1s)
  expect is_yellow_crayon(color_of(tab, 180, 102)) and not is_yellow_crayon(color_of(tab, 120, 102))
  tab.set_gpu_drawing(false)
  expect_undo_to_empty(tab)
}

test "a size of stitch is undone, and one that changes nothing is no step" {
  set_time_limit(480s)
  tab = open_egg()
  dressed = dress(tab)
  tab.click("Chunky")
  wait_for(tab, "Row 3")
  tab.click("Undo")
  expect is_pressed(tab, "Plump") and what_it_says(tab) == dressed
  tab.click("Plump")
  expect_undo_to_empty(tab)
}

test "half-done knitting is where it was, and ends as it would have" {
  set_time_limit(480s)
  tab = open_egg()
  drag_through(tab, middle)
  wait_for(tab, "Row 5")
  half_done = what_it_says(tab)
  drag_through(tab, limb)
  wait(500ms)
  tab.click("Undo")
  expect what_it_says(tab) == half_done
  resumed = what_it_ends_as(tab)

  tab.click("Draw my own")
  draw_egg(tab)
  expect dress(tab) == resumed
}

// This goes across the stripes, where no ball or needle passes.
fn colors_above_collar(tab: BrowserTab) -> List<TestColor> {
  skip(tab, 0s)
  colors = colors_down(tab, 200, 72, 98)
  tab.set_gpu_drawing(false)
  colors
}

// A half-done creature doesn't dance, so its pixels can be compared.
test "the stitches that come back are drawn as they were, in place of those that were begun since" {
  set_time_limit(480s)
  tab = open_egg()
  drag_through(tab, middle)
  wait_for(tab, "Row 12")
  before = colors_above_collar(tab)
  tab.click("Chunky")
  wait_for(tab, "Row 9")
  expect colors_above_collar(tab) != before
  tab.click("Undo")
  expect colors_above_collar(tab) == before
}

test "each Undo brings back the cardigan before, and the wardrobe keeps that" {
  set_time_limit(480s)
  tab = open_egg()
  first = dress(tab)
  drag_through(tab, limb)
  second = what_it_ends_as(tab)
  drag_through(tab, [(100, 120), (10, 120)])
  expect what_it_ends_as(tab) != second and second != first
  for before in [second, first] {
    tab.click("Undo")
    expect what_it_says(tab) == before
  }

  name_newest(tab, "Biscuit")
  reload(tab)
  expect tab.is_visible("Cardigan for Biscuit") and what_it_says(tab) == first
  expect tab.is_disabled("Undo")
}

test "after a stroke that unraveled nothing is undone, the egg is knitted from its first row" {
  set_time_limit(480s)
  tab = open_egg()
  drag_through(tab, limb)
  with_limb = dress(tab)
  tab.click("Undo")
  expect tally(tab) == []
  wait_for(tab, "Row 1")
  plain = what_it_ends_as(tab)

  tab.click("Draw my own")
  draw_egg(tab)
  expect dress(tab) == plain and plain != with_limb
}

test "the octopus gets its cardigan back, and stays without becoming yours" {
  set_time_limit(480s)
  tab = open_page(is_drawn: false)
  finish_knitting(tab, hurries: false)
  dressed = what_it_says(tab)
  if each(true, false) { drag_through(tab, [(180, 128)]) } else { tab.click("Fine") }
  wait_for(tab, "Row 3")
  tab.click("Undo")
  expect what_it_says(tab) == dressed and dressed[1].starts_with("1,291 stitches")
  expect tab.is_visible(octopus) and names_in_wardrobe(tab) == []
  wait(1m)
  expect tab.is_visible(octopus) and what_it_says(tab) == dressed
}
