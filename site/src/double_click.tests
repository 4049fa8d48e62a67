// The second half of a double click does nothing to what the first half uncovered.
import math { tau }
import test_tabs { BrowserTab, css, wait }
import ./testing/hands { Hand, Place, drag_through, draw_egg, pinch }
import ./testing/rail { in_wardrobe }
import ./testing/tabs { laptop, open_blank_sheet, open_page, reload }
import ./testing/words { finish_knitting, is_pressed, tally }

with test_tabs

// These places are in pixels from the window's corner.
fn middle_of(tab: BrowserTab, target: Str) -> Place {
  box = tab.bounding_box(target)
  (box.x + box.width / 2, box.y + box.height / 2)
}

fn dress_egg(tab: BrowserTab) -> List<Text> {
  tab.click("Draw my own")
  draw_egg(tab)
  drag_through(tab, [(180, 120)])
  finish_knitting(tab)
}

// Puts the egg away, and returns where its picture is.
fn find_in_wardrobe(tab: BrowserTab) -> Place {
  tab.click("Draw my own")
  drag_through(tab, [(40, 60), (160, 60)])
  tab.click("Wardrobe")
  middle_of(tab, in_wardrobe(2, "canvas"))
}

test "a double click on a creature in the wardrobe brings it to the table in its cardigan" {
  set_time_limit(480s)
  tab = open_page(is_drawn: false, window: laptop)
  dressed = dress_egg(tab)
  picture = find_in_wardrobe(tab)
  Hand.mouse.click(tab, picture)
  wait(each(80ms, 200ms, 450ms))
  Hand.mouse.click(tab, picture)
  expect tally(tab) == dressed
  wait(3s)
  expect tally(tab) == dressed
  reload(tab)
  expect tally(tab) == dressed
}

test "a tap that comes a second after a creature is chosen moves its collar" {
  set_time_limit(480s)
  tab = open_page(is_drawn: false, window: laptop)
  dressed = dress_egg(tab)
  Hand.mouse.click(tab, find_in_wardrobe(tab))
  wait(1s)
  expect tally(tab) == dressed
  drag_through(tab, [(120, 120)])
  expect tally(tab) == [] and finish_knitting(tab) != dressed
}

test "on a phone, a double tap on Close only closes the wardrobe" {
  set_time_limit(480s)
  tab = open_blank_sheet(window: (390, 844))

  // The tall sheet is 368 pixels by 450 here, and its middle is 68 above the canvas's.
  (x, y) = middle_of(tab, css("canvas"))
  for step in 0..=32 {
    angle = tau * F64(step) / 32
    tab.point_at(css("main"), x + 175 * angle.cos(), y - 68 + 215 * angle.sin())
    if step == 0 { tab.pointer_down() }
  }

  tab.pointer_up()
  Hand.finger.click(tab, (x, y - 68))
  dressed = finish_knitting(tab)
  tab.click("Wardrobe")
  close = middle_of(tab, "Close")
  Hand.finger.click(tab, close)
  wait(200ms)
  Hand.finger.click(tab, close)
  expect tab.count(css("dialog")) == 0 and tally(tab) == dressed
}

// Each way for a pointer to close a dialog. A press outside one lands on its backdrop.
table Exit            | opener: Str | target: Str {
  picture             | "Wardrobe"  | ".choose"
  wardrobe_close      | "Wardrobe"  | "dialog header button"
  pattern_close       | "Pattern"   | "dialog header button"
  over_new_sheet      | "Wardrobe"  | "main > footer > button.primary"
  over_size_of_stitch | "Wardrobe"  | ".segmented > button:first-child"
  over_zoom           | "Wardrobe"  | ".zoom button:first-child"
}

// How long after the last press it comes, how long it's held, and how many pixels off it lands.
data Repeat { pause: Duration, held: Duration = 0s, drift: F64 = 0 }

const repeats: List<List<Repeat>> = [
  [Repeat { pause: 0s }],
  [Repeat { pause: 200ms, drift: 12 }],
  [Repeat { pause: 490ms, held: 200ms }],
  [Repeat { pause: 300ms }, Repeat { pause: 300ms }],
]

test "however a dialog is closed, more presses there leave the page as one press does" {
  set_time_limit(1920s)
  hand = each(Hand.mouse, :finger)
  tab = open_blank_sheet(window: laptop)
  tab.click("Chunky")
  drag_through(tab, [(0, 0), (360, 0), (360, 240), (0, 240), (0, 0)])
  drag_through(tab, [(180, 120)])
  finish_knitting(tab)
  before = tab.screen()
  for exit in Exit.all {
    for presses in repeats {
      tab.press_in(exit.opener, "enter")
      (x, y) = middle_of(tab, css(exit.target))
      hand.click(tab, (x, y))
      expect tab.screen() == before
      for Repeat { pause, held, drift } in presses {
        wait(pause)
        hand.click(tab, (x + drift, y), held: held)
        expect tab.screen() == before
      }
    }
  }
}

test "a press that's later or somewhere else counts, and so does a key" {
  set_time_limit(480s)
  tab = open_page(is_drawn: false, window: laptop)
  (x, y) = middle_of(tab, "Hurry")
  for hand in [Hand.mouse, :finger] {
    for (pause, drift, counts) in [
      (0s, 38.0, false),
      (0s, 42.0, true),
      (500ms, 0.0, false),
      (510ms, 0.0, true),
    ] {
      tab.press_in("Wardrobe", "enter")
      hand.click(tab, (x - drift, y))
      wait(pause)
      hand.click(tab, (x, y))
      expect is_pressed(tab, "Hurry") == counts
      if not counts { tab.press_in("Hurry", "enter") }
      expect is_pressed(tab, "Hurry")
      tab.press_in("Hurry", "enter")
    }
  }
}

test "a double click on a small sheet that zooms the table out only brings that sheet back" {
  set_time_limit(480s)
  tab = open_page(is_drawn: false, window: laptop)
  dressed = dress_egg(tab)
  tab.click("Draw my own")

  // The table grows about the small sheet, and is then moved until that's where the egg will be.
  pinch(tab, ((-58, 34), (-50, 34)), ((-78, 34), (-30, 34)))
  drag_through(tab, [(-54, 34), (120, 120)])
  expect tally(tab) == []
  drag_through(tab, [(120, 120)])
  expect tally(tab) == dressed
  wait(200ms)
  drag_through(tab, [(120, 120)])
  expect tally(tab) == dressed
}
