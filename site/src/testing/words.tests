// Reads what the page says, and waits for it.
import test_tabs { BrowserTab, becomes_true, css, wait }

pub fn tally(tab: BrowserTab) -> List<Text> { tab.texts(css(".tally > *")) }

// Lets the knitting finish, and returns its figures.
pub fn finish_knitting(tab: BrowserTab) -> ignorable List<Text> {
  tab.click("Hurry")
  expect becomes_true(90s, () => tab.is_visible("Cast off"))
  tab.click("Hurry")
  tally(tab)
}

// The show's animal is dressed, and the next comes ten seconds later. Returns the first's figures.
pub fn expect_show_to_go_on(tab: BrowserTab, next: Str) -> ignorable List<Text> {
  (heading, dressed) = (tab.texts(css("h1")), finish_knitting(tab))
  wait(9500ms)
  expect tab.texts(css("h1")) == heading
  wait(1s)
  expect tab.texts(css("h1")) == ["Cardigan for {next}"]
  dressed
}

pub fn written_pattern(tab: BrowserTab) -> List<Text> {
  tab.click("Pattern")
  rows = tab.texts(css("tbody tr"))
  tab.click("Close")
  rows
}
