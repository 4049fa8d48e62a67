// A stroke is colored in as it would be on a bigger sheet, and then cut off at the edge.
import math { tau }
import test_tabs { css }
import ./testing/hands { drag_through, press_times }
import ./testing/pixels { color_of, expect_sheet, is_paper }
import ./testing/tabs { laptop, open_blank_sheet }
import ./testing/words { expect_undo_to_empty, finish_knitting }

with test_tabs

test "an oval that begins on the cloth is colored in, and an open stroke isn't" {
  set_time_limit(480s)
  tab = open_blank_sheet(window: laptop)
  angles = List.filled_by(33, step => tau * F64(step) / 32)
  drag_through(tab, angles.map(angle => (50 - 90 * angle.cos(), 120 + 70 * angle.sin())))
  expect_sheet(tab, [(3, 120), (60, 165)], [(160, 120)])
  expect not is_paper(color_of(tab, 60, 120))
  expect_undo_to_empty(tab)

  drag_through(tab, [(-30, 90), (100, 40), (100, 200), (-30, 160)])
  drag_through(tab, [(50, 120)])
  expect_sheet(tab, [(20, 71), (20, 175)], [(3, 120), (50, 120)])
  expect_undo_to_empty(tab)
}

test "a fish whose nose pokes off the paper is colored in, and can be dressed" {
  set_time_limit(480s)
  tab = open_blank_sheet(window: laptop)
  drag_through(tab, [
    (260, 70), (180, 120), (120, 165), (40, 170), (-20, 120), (40, 70), (120, 75), (180, 120),
    (260, 170),
  ])
  expect_sheet(tab, [(3, 120), (80, 155)], [(245, 120)])
  expect not is_paper(color_of(tab, 80, 120))
  drag_through(tab, [(80, 120)])
  expect finish_knitting(tab)[0] == "Cast off"
}

test "keys can begin a closed shape on the cloth too" {
  set_time_limit(480s)
  tab = open_blank_sheet(window: laptop)
  tab.focus(css("canvas"))
  moves = [("left", 28), ("space", 1), ("up", 8), ("right", 12), ("down", 8), ("left", 12)]
  for (key, times) in moves { press_times(tab, key, times) }
  tab.press("space")
  expect_sheet(tab, [(3, 70), (3, 105)], [(3, 140), (70, 90)])
}
