// Listing, choosing, naming and throwing away.
import test_tabs { BrowserTab, TestColor, becomes_true, css, wait }
import ./testing/hands { drag_through, draw_egg }
import ./testing/pixels { color_of, is_cloth, is_paper, is_yellow_crayon }
import ./testing/rail { choose, in_wardrobe, name_newest, names_in_wardrobe }
import ./testing/tabs { open_blank_sheet, open_page, reload, skip }
import ./testing/words { asks_for_drawing, heading, octopus, tally, your_creature }

with test_tabs

const unnamed = "Your Creature"

const what_its_for =
  "Every creature that you draw is kept here, with its cardigan. There are none yet."

fn draw_worm(tab: BrowserTab, y: F64) {
  tab.click("Draw my own")
  drag_through(tab, [(40, y), (160, y)])
}

test "the show's animals aren't kept until they're drawn on, and nor are blank sheets" {
  set_time_limit(480s)
  tab = open_page(is_drawn: false)
  drag_through(tab, [(-54, 192)])
  tab.click("Draw my own")
  tab.click("Wardrobe")
  expect tab.is_visible(what_its_for) and tab.count(css("#rail li")) == 0
  tab.click("Close")

  drag_through(tab, [(-54, 34)])
  expect heading(tab) == octopus
  drag_through(tab, [(180, 60), (260, 20)])
  expect heading(tab) == your_creature and names_in_wardrobe(tab) == [unnamed]

  tab.click("Draw my own")
  draw_egg(tab)
  expect names_in_wardrobe(tab) == [unnamed, unnamed]
  tab.click("Undo")
  expect names_in_wardrobe(tab) == [unnamed]
  reload(tab)
  expect names_in_wardrobe(tab) == [unnamed] and heading(tab) == octopus
}

test "throwing away asks first, and clears the small sheets and the table too" {
  set_time_limit(480s)
  tab = open_blank_sheet()
  draw_egg(tab)
  name_newest(tab, "Biscuit")
  draw_worm(tab, 60)

  tab.click("Wardrobe")
  tab.click("Throw away Biscuit")
  tab.click("No, keep it")
  expect tab.texts(css("#rail strong")) == [unnamed, "Biscuit"]
  skip(tab, 1s)
  expect not is_cloth(color_of(tab, -54, 104))

  // The octopus moves up into Biscuit's place.
  tab.click("Throw away Biscuit")
  tab.click("Yes, throw it away")
  expect tab.texts(css("#rail strong")) == [unnamed]
  skip(tab, 1s)
  expect is_cloth(color_of(tab, -54, 104))
  tab.set_gpu_drawing(false)

  tab.click("Throw away Your Creature")
  tab.click("Yes, throw it away")
  tab.click("Close")
  expect tab.is_visible(asks_for_drawing)
  drag_through(tab, [(-54, 34)])
  expect heading(tab) == octopus

  reload(tab)
  tab.click("Hurry")
  tab.click("Wardrobe")
  expect tab.is_visible(what_its_for)
  wait(1m)
  expect heading(tab) == octopus
  tab.click("Close")
  expect becomes_true(15s, () => heading(tab) != octopus)
}

test "one that's chosen leaves the small sheets, and can still be undone" {
  set_time_limit(480s)
  tab = open_page(is_drawn: false)
  for name in ["Ann", "Bo", "Cy"] {
    draw_worm(tab, 60)
    name_newest(tab, name)
  }

  for _ in 0..2 { choose(tab, 3) }
  expect heading(tab) == "Cardigan for Ann" and tab.is_enabled("Undo")
  expect names_in_wardrobe(tab) == ["Cy", "Bo", "Ann"]
  for (y, name) in [(104.0, "Bo"), (104.0, "Cy"), (104.0, "Ann"), (34.0, "Cy")] {
    drag_through(tab, [(-54, y)])
    expect heading(tab) == "Cardigan for {name}"
  }
}

test "a name is trimmed and cut to 24 characters, may be shared, and may be taken away" {
  set_time_limit(480s)
  tab = open_page(is_drawn: false)
  for y in [60.0, 180.0] {
    draw_worm(tab, y)
    name_newest(tab, "  Sir Reginald Wigglebottom")
  }

  expect names_in_wardrobe(tab) == List.filled(2, Text("Sir Reginald Wigglebotto"))
  expect heading(tab) == "Cardigan for Sir Reginald Wigglebotto" and tab.is_enabled("Undo")
  name_newest(tab, "   ")
  expect heading(tab) == your_creature
}

test "it can all be done by keyboard" {
  set_time_limit(480s)
  tab = open_page(is_drawn: false)
  for y in [60.0, 180.0] { draw_worm(tab, y) }
  tab.press_in("Wardrobe", "enter")
  for key in ["tab", "tab", "a", "space", "b", "tab", "enter"] { tab.press(key) }
  expect tab.is_visible("Throw away a b?")
  tab.press("escape")
  expect tab.is_focused("Throw away a b")
  tab.press("enter")
  tab.press_in("Yes, throw it away", "enter")
  expect tab.texts(css("#rail strong")) == [unnamed]
  for key in ["tab", "enter"] { tab.press(key) }
  expect tab.is_focused("Wardrobe") and not tab.is_visible(asks_for_drawing)
}

// The picture shows 376 cells across and 282 down, with the wide sheet in their middle.
fn color_in_picture(tab: BrowserTab, place: Int, x: F64, y: F64) -> TestColor {
  picture = in_wardrobe(place, "canvas")
  scale = tab.bounding_box(picture).width / 376
  tab.color_at(picture, (x + 8) * scale, (y + 21) * scale)
}

const heights = [200.0, 160.0, 120.0, 80.0, 40.0]

// For each picture, the heights at which it has a worm.
fn worms_in_pictures(tab: BrowserTab) -> List<List<F64>> {
  List.filled_by(
    tab.count(css("#rail li")),
    place => heights.filter(y => not is_paper(color_in_picture(tab, place + 1, 100, y))),
  )
}

test "five creatures are all kept, in order, each with a picture of it as it now is" {
  set_time_limit(480s)
  tab = open_page(is_drawn: false)
  for y in reverse heights { draw_worm(tab, y) }
  tab.click("Draw my own")
  reload(tab)
  expect heading(tab) == octopus and tally(tab)[0].starts_with("Row")

  // A small sheet is 82 cells wide, and these are the middles of the fifth worm and the fourth.
  skip(tab, 0s)
  expect not is_paper(color_of(tab, -72, 52)) and is_paper(color_of(tab, -72, 43))
  expect is_paper(color_of(tab, -72, 122)) and not is_paper(color_of(tab, -72, 113))

  tab.click("Wardrobe")
  wait(200ms)
  expect worms_in_pictures(tab) == heights.map(y => List.filled(1, y))
  expect is_paper(color_in_picture(tab, 5, 240, 40))
  tab.set_gpu_drawing(false)
  tab.click(in_wardrobe(5, ".choose"))
  skip(tab, 1s)
  expect is_yellow_crayon(color_of(tab, 100, 40)) and is_paper(color_of(tab, 240, 40))

  tab.set_gpu_drawing(false)
  drag_through(tab, [(160, 40), (280, 40)])
  tab.set_gpu_drawing(true)
  tab.click("Wardrobe")
  wait(200ms)
  expect worms_in_pictures(tab) == heights.map(y => List.filled(1, y))
  expect is_yellow_crayon(color_in_picture(tab, 5, 240, 40))
}

test "a picture follows the knitting, and the wardrobe fits a phone" {
  set_time_limit(480s)
  tab = open_page(is_drawn: false)
  draw_worm(tab, 60)
  name_newest(tab, "W".repeat(24))
  drag_through(tab, [(40, 60)])
  tab.resize(390, 800)
  tab.click("Wardrobe")
  skip(tab, 0s)
  expect is_yellow_crayon(color_in_picture(tab, 1, 100, 60))
  expect not tab.overflows_horizontally(css("dialog, header"))
  box = tab.bounding_box(css("dialog"))
  expect box.x >= 0 and box.x + box.width <= 390

  skip(tab, 10s)
  wait(1s)
  knitted = color_in_picture(tab, 1, 100, 60)
  expect not is_yellow_crayon(knitted) and not is_paper(knitted) and knitted.a == 255
}
