import test_tabs
import ./looking { color_of, is_cloth, is_paper, is_pink_crayon, open_page }

with test_tabs

test "the first screen has an octopus on a sheet of paper" {
  tab = open_page()
  expect is_cloth(color_of(tab, -50, 20))
  expect is_paper(color_of(tab, 4, 236))
  expect is_pink_crayon(color_of(tab, 165, 125))
}
