import test_tabs
import ./looking { color_of, colors_down, hue, is_cloth, is_paper, is_pink_crayon, open_page, skip }

with test_tabs

test "the first screen has an octopus on a sheet of paper" {
  tab = open_page()
  expect is_cloth(color_of(tab, -50, 20))
  expect is_paper(color_of(tab, 4, 236))
  expect is_pink_crayon(color_of(tab, 165, 125))
}

test "stripes of knitting spread over the body" {
  tab = open_page()
  skip(tab, 35s)
  chest = colors_down(tab, 170, 85, 125)
  expect not chest.any(is_pink_crayon) and not chest.any(is_paper)
  expect Set.of(chest.map(hue)).size >= 2
}
