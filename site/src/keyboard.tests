// Whatever the pointer can do on the table, the keyboard can too.
import test_tabs { css }
import ./looking { open_page }

with test_tabs

test "Tab reaches the table" {
  set_time_limit(480s)
  tab = open_page(is_drawn: false)
  tab.press("tab")
  expect tab.is_focused(css("canvas"))
}
