// What a reload, a second tab or a full browser does to a person's creatures.
import json
import shading { vec2 }
import test_tabs { BrowserTab, becomes_true, css, role, wait }
import ./keep/hanger { Hanger }
import ./testing/hands { Hand, drag_through, draw_egg }
import ./testing/pixels { color_of, is_paper, is_yellow_crayon }
import ./testing/rail { choose, in_wardrobe, name_newest, names_in_wardrobe }
import ./testing/sheets { dress, sheet_with }
import ./testing/tabs { laptop, open_blank_sheet, open_page, reload, skip }
import ./testing/words {
  asks_for_drawing, finish_knitting, heading, is_pressed, octopus, tally, wait_for, written_pattern,
  your_creature,
}

with test_tabs

test "the page opens with the sheet that was on the table, or else with the show" {
  set_time_limit(480s)
  tab = open_blank_sheet()
  draw_egg(tab)
  drag_through(tab, [(180, 120)])
  dressed = finish_knitting(tab)
  reload(tab)
  expect tab.is_visible(your_creature) and tally(tab) == dressed

  tab.click("Draw my own")
  reload(tab)
  expect tab.is_visible(octopus)
  drag_through(tab, [(-54, 34)])
  expect tally(tab) == dressed
}

test "half-done knitting carries on after a reload, and ends as it would have" {
  set_time_limit(480s)
  tab = open_blank_sheet()
  draw_egg(tab)
  tab.click("Fine")
  drag_through(tab, [(180, 120)])
  wait_for(tab, "Row 15")
  reload(tab, after: 0s)

  // A row takes about two seconds here.
  expect tally(tab)[0] is "Row 14" | "Row 15"
  resumed = finish_knitting(tab)

  tab.click("Draw my own")
  draw_egg(tab)
  drag_through(tab, [(180, 120)])
  expect finish_knitting(tab) == resumed
}

test "a reload loses a stroke that's being drawn, but not the one just before it" {
  set_time_limit(480s)
  tab = open_blank_sheet()
  drag_through(tab, [(40, 60), (160, 60)])
  Hand.mouse.trace(tab, [(160, 60), (160, 200)])
  reload(tab)
  Hand.mouse.lift(tab)
  skip(tab, 0s)
  expect is_yellow_crayon(color_of(tab, 100, 60)) and is_paper(color_of(tab, 160, 150))
}

test "a tab that's left on the show doesn't change which sheet the page opens with" {
  set_time_limit(480s)
  idle = open_page(is_drawn: false)
  idle.click("Hurry")
  tab = open_blank_sheet()
  draw_egg(tab)
  expect becomes_true(30s, () => not idle.is_visible(octopus))
  reload(tab)
  expect tab.is_visible(your_creature)
}

test "a named creature comes back dressed in a window of another shape, and stays" {
  set_time_limit(480s)
  tab = open_blank_sheet()
  draw_egg(tab)
  tab.click("Chunky")
  drag_through(tab, [(180, 120)])
  wait(2s)
  drag_through(tab, [(-54, 192)])
  finish_knitting(tab, hurries: false)
  name_newest(tab, "  Biscuit ")
  (dressed, pattern) = (tally(tab), written_pattern(tab))

  tab.resize(390, 800)
  reload(tab)
  expect heading(tab) == "Cardigan for Biscuit" and tally(tab) == dressed
  expect is_pressed(tab, "Chunky")
  wait(2m)
  expect heading(tab) == "Cardigan for Biscuit"
  tab.resize(956, 680)
  expect written_pattern(tab) == pattern

  // A tall sheet doesn't reach this far to the right.
  skip(tab, 0s)
  expect is_paper(color_of(tab, 355, 5))
}

fn draw_named(tab: BrowserTab, name: Str) {
  tab.click("Draw my own")
  draw_egg(tab)
  name_newest(tab, name)
}

test "two tabs keep each other's creatures, and each other's changes" {
  set_time_limit(1920s)
  first = open_page(is_drawn: false)
  draw_named(first, "Biscuit")

  // With a collar, the first tab goes on storing Biscuit while the second changes it.
  if each(false, true) { drag_through(first, [(180, 120)]) }
  second = open_page(is_drawn: false)
  expect heading(second) == "Cardigan for Biscuit"
  drag_through(second, [(260, 120), (350, 120)])
  draw_named(second, "Second")
  draw_named(first, "Third")
  for tab in [first, second] {
    reload(tab)
    expect names_in_wardrobe(tab) == ["Third", "Second", "Biscuit"]
    choose(tab, 3)
    skip(tab, 1s)
    expect not is_paper(color_of(tab, 330, 120)) and is_paper(color_of(tab, 330, 150))
    tab.set_gpu_drawing(false)
  }
}

test "a tab that's left knitting follows a new name, and lets go of what's thrown away" {
  set_time_limit(480s)
  idle = open_page(is_drawn: false)
  draw_named(idle, "Biscuit")
  drag_through(idle, [(180, 120)])
  tab = open_page(is_drawn: false)
  name_newest(tab, "Crumb")
  wait(2s)
  expect heading(idle) == "Cardigan for Crumb" and idle.is_enabled("Undo")

  tab.click("Wardrobe")
  tab.click("Throw away Crumb")
  tab.click("Yes, throw it away")
  wait(3s)
  expect idle.is_visible(asks_for_drawing)
  reload(idle)
  expect names_in_wardrobe(idle) == []
}

test "a creature that's named just after a look in another tab is stored until it's cast off" {
  set_time_limit(480s)
  first = open_blank_sheet(window: laptop)
  draw_egg(first)
  drag_through(first, [(180, 120)])
  wait(2s)
  first.hide()
  second = open_page(is_drawn: false, window: laptop)
  wait(1s * each(6..=11))
  second.close()
  first.show()
  wait(1s)
  name_newest(first, "Biscuit")
  dressed = finish_knitting(first)
  reload(first, after: 5s)
  expect first.is_visible("Cardigan for Biscuit") and tally(first) == dressed
}

test "while the browser won't store a creature the page says so, dresses it and tries again" {
  set_time_limit(480s)
  tab = open_page(is_drawn: false)
  draw_named(tab, "Biscuit")
  wait(1s)
  tab.set_storage_full(true)
  expect tab.count(role(:alert)) == 0
  tab.click("Draw my own")
  draw_egg(tab)
  drag_through(tab, [(180, 120)])
  finish_knitting(tab)
  wait(15s)
  expect tab.has_text(role(:alert), "can't be kept")

  tab.set_storage_full(false)
  expect becomes_true(10s, () => tab.count(role(:alert)) == 0)
  reload(tab)
  expect names_in_wardrobe(tab) == ["Your Creature", "Biscuit"] and tab.is_visible("Cast off")
}

// It's the worm of app.tests.
fn dressed_worm(name: Str) -> Hanger {
  var world = sheet_with([[vec2(40, 60), vec2(100, 60), vec2(160, 60)]])
  world.tap(vec2(40, 60))
  dress(edit world)
  Hanger { name, keepsake: world.keepsake() }
}

test "one that's cut short is damaged, one that overdrew a ball is knitted again, and others open" {
  set_time_limit(480s)
  dressed: List<Text> = ["Cast off", "84 stitches, 3.4 m of yarn"]
  var overdrawn = dressed_worm("Second")
  if edit overdrawn.keepsake.work is some(work) and work.knitting is some(knitting) {
    work.basket.first_lengths[knitting.balls[0].id] = 50
  }

  newest = json.encode(dressed_worm("Newest"))
  tab = open_page(is_drawn: false)
  tab.store_file("wardrobe/1/a/1/0/a", json.encode(dressed_worm("Oldest")).bytes)
  tab.store_file("wardrobe/2/a/2/0/a", json.encode(overdrawn).bytes)
  tab.store_file("wardrobe/3/a/3/0/a", newest.bytes[..newest.size / 2])
  tab.store(:local, "table", "3/a")
  for _ in 0..2 {
    reload(tab, after: 0s)
    expect tab.is_visible(octopus)
    tab.click("Wardrobe")
    expect tab.texts(css("#rail strong")) == ["Damaged creature", "Second", "Oldest"]
    expect tab.texts(in_wardrobe(1, ":is(button, input)")) == ["Throw away"]
    tab.click("Close")
  }

  choose(tab, 2)
  expect tab.is_visible("Cardigan for Second") and not tab.is_visible("Cast off")
  expect finish_knitting(tab, hurries: false, within: 30s) == dressed
  choose(tab, 3)
  expect tab.is_visible("Cardigan for Oldest") and tally(tab) == dressed

  tab.click("Wardrobe")
  tab.click("Throw away Damaged creature")
  tab.click("Yes, throw it away")
  reload(tab)
  expect names_in_wardrobe(tab) == ["Second", "Oldest"]
  expect tab.stored_file("wardrobe/3/a/3/0/a") is none
}

test "with fifty kept, another pushes none out" {
  set_time_limit(480s)
  var hanger = dressed_worm("")
  tab = open_page(is_drawn: false)
  for number in 1..=50 {
    hanger.name = "Worm {number}"
    tab.store_file("wardrobe/{number}/a/1/0/a", json.encode(hanger).bytes)
  }

  draw_named(tab, "Biscuit")
  reload(tab)
  expect names_in_wardrobe(tab) == ["Biscuit"] + List.filled_by(50, older => "Worm {50 - older}")
  choose(tab, 51)
  expect tab.is_visible("Cardigan for Worm 1") and tab.is_visible("Cast off")
}
