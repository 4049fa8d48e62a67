// Reads what the page says, and waits for it. The words are written out again here, so that a slip
// in the page's own is noticed.
import test_tabs { BrowserTab, becomes_true, css, wait }

pub const crayon_is_drawing = "Here comes somebody who's feeling the cold."
pub const asks_for_drawing = "Drag to draw a creature. A closed shape is colored in."
pub const asks_for_collar = "Add limbs, then tap its head. The collar goes round the face."
pub const offers_balls = "Tap a ball to change yarn, or drag to add a limb."
pub const is_snug = "Snug at last. Draw another limb, or tap for a new collar."
pub const offers_a_look = "Drag to look around, or zoom out to draw."

pub const octopus = "Cardigan for an Octopus"
pub const giraffe = "Cardigan for a Giraffe with Extra Legs"
pub const starfish = "Cardigan for a Lopsided Starfish"
pub const your_creature = "Cardigan for Your Creature"

pub fn heading(tab: BrowserTab) -> Text { tab.texts(css("h1")).join("") }

// The latest row and its count, or nothing if there's no cardigan.
pub fn tally(tab: BrowserTab) -> List<Text> { tab.texts(css(".tally > *")) }

pub fn has_tally(tab: BrowserTab) -> Bool { tab.count(css(".tally")) == 1 }

pub fn is_pressed(tab: BrowserTab, button: Str) -> Bool {
  tab.attribute(button, "aria-pressed") == "true"
}

pub fn written_pattern(tab: BrowserTab) -> List<Text> {
  tab.click("Pattern")
  rows = tab.texts(css("tbody tr"))
  tab.click("Close")
  rows
}

pub fn wait_for(tab: BrowserTab, words: Str, within: Duration = 60s) {
  expect becomes_true(within, () => tab.is_visible(words))
}

// Lets the knitting finish, and returns its figures.
pub fn finish_knitting(
  tab: BrowserTab,
  hurries: Bool = true,
  within: Duration = 60s,
) -> ignorable List<Text> {
  if hurries { tab.click("Hurry") }
  wait_for(tab, "Cast off", within: within)
  if hurries { tab.click("Hurry") }
  tally(tab)
}

// The show's animal is dressed, and the next comes ten seconds later.
pub fn expect_show_to_go_on(tab: BrowserTab, next: Str) {
  before = heading(tab)
  finish_knitting(tab)
  wait(9500ms)
  expect heading(tab) == before
  wait(1s)
  expect heading(tab) == next
}

pub fn expect_undo_to_empty(tab: BrowserTab) {
  tab.click("Undo")
  expect tab.is_visible(asks_for_drawing) and tab.is_disabled("Undo")
}
