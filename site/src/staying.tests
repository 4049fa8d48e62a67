// The show leaves an animal that's being played with.
import test_tabs { BrowserTab, becomes_true, css, wait }
import ./testing/hands { drag_through, press_times }
import ./testing/rail { names_in_wardrobe }
import ./testing/tabs { laptop, open_page }
import ./testing/words {
  asks_for_collar, giraffe, has_tally, heading, octopus, offers_balls, starfish, wait_for,
  your_creature,
}

with test_tabs

test "the octopus stays once it's been given a ball or a collar" {
  set_time_limit(480s)
  tab = open_page(is_drawn: false)
  drag_through(tab, [each((-54.0, 192.0), (180.0, 50.0))])
  tab.click("Hurry")
  wait(2m)
  expect heading(tab) == octopus and tab.is_visible("Cast off")

  // The show starts again, and goes on by itself.
  tab.click("Surprise me")
  expect tab.is_visible(giraffe)
  wait_for(tab, starfish)
}

test "the show waits while the written pattern is open" {
  set_time_limit(480s)
  tab = open_page(is_drawn: false)
  tab.click("Hurry")
  tab.click("Pattern")
  wait(1m)
  expect heading(tab) == octopus
  if each(true, false) { tab.click("Close") } else { tab.press("escape") }
  wait_for(tab, giraffe, within: 15s)
}

// What can be done on the first screen, short of drawing or asking for another sheet.
table Deed       | keeps_animal: Bool {
  enter_on_body  | true
  enter_on_ball  | true
  hurry          | false
  size_of_stitch | false
  zoom           | false
  tap_on_paper   | false
  tap_on_cloth   | false
  look_at_rows   | false
}

fn Deed.carry_out(self, tab: BrowserTab) {
  match self {
    :enter_on_body => tab.press_in(css("canvas"), "enter")
    :enter_on_ball => {
      tab.focus(css("canvas"))
      press_times(tab, "left", 29)
      press_times(tab, "down", 9)
      tab.press("enter")
    }
    :hurry => {}
    :size_of_stitch => tab.click("Chunky")
    :zoom => for button in ["Zoom in", "Show all"] { tab.click(button) }
    :tap_on_paper => drag_through(tab, [(6, 234)])
    :tap_on_cloth => drag_through(tab, [(-50, 100)])
    :look_at_rows => for button in ["Pattern", "Close"] { tab.click(button) }
  }
}

test "only a collar or a ball makes an animal stay" {
  set_time_limit(480s)
  deed = each(Deed.all)
  tab = open_page(is_drawn: false)
  deed.carry_out(tab)
  tab.click("Hurry")
  expect becomes_true(30s, () => tab.is_visible(giraffe)) != deed.keeps_animal
}

test "an animal that's been played with doesn't push out a person's creatures" {
  set_time_limit(480s)
  tab = open_page(is_drawn: false)
  for y in [60.0, 180.0] {
    tab.click("Draw my own")
    drag_through(tab, [(40, y), (100, y)])
  }

  tab.click("Surprise me")
  wait(8s)
  drag_through(tab, [(270, 135)])
  expect not has_tally(tab) and tab.is_visible(giraffe)
  tab.click("Draw my own")

  // Each comes back with no collar, and has its line where it was drawn.
  for y in [180.0, 60.0] {
    drag_through(tab, [(-54, 34)])
    expect tab.is_visible(asks_for_collar)
    drag_through(tab, [(70, y)])
    expect tab.is_visible(offers_balls)
  }
}

test "one of the show's animals keeps its own name until it's drawn on" {
  set_time_limit(480s)
  tab = open_page(is_drawn: false)
  drag_through(tab, [(-30, 100), (-60, 120)])
  expect heading(tab) == octopus
  tab.click("Undo")
  expect heading(tab) == octopus
  tab.click("Draw my own")
  expect heading(tab) == your_creature
  drag_through(tab, [(-54, 34)])
  expect heading(tab) == octopus
  drag_through(tab, [(180, 60), (260, 20)])
  expect heading(tab) == your_creature
}

test "Surprise me goes through the animals in order, and keeps none of them" {
  set_time_limit(480s)
  tab = open_page(is_drawn: false, window: laptop)
  for animal in [
    "Giraffe", "Starfish", "Crab", "Doughnut", "Moose", "Caterpillar", "Octopus", "Giraffe",
  ] {
    tab.click("Surprise me")
    expect heading(tab).contains(animal)
  }

  expect names_in_wardrobe(tab) == []
}
