// Looks at the page's picture. Places are in the sheet's cells.
import shading { Rgb }
import test_tabs { BrowserTab, TestColor, css }
import ./tabs { skip }

// The wide stage is 478 cells by 256, and these windows are just as wide as it is.
pub fn pixel_of(tab: BrowserTab, x: F64, y: F64) -> (F64, F64) {
  canvas = tab.bounding_box(css(".tabletop canvas"))
  cell = canvas.width / 478
  ((x + 108) * cell, (y - 120) * cell + canvas.height / 2)
}

pub fn color_of(tab: BrowserTab, x: F64, y: F64) -> TestColor {
  (across, down) = pixel_of(tab, x, y)
  tab.color_at(css(".tabletop canvas"), across, down)
}

pub fn is_paper(color: TestColor) -> Bool {
  color.r > 240 and color.g > 232 and 215 < color.b < 232
}

pub fn is_cloth(color: TestColor) -> Bool { color.r < 60 and 60 < color.g < color.b < 115 }

pub fn is_pink_crayon(color: TestColor) -> Bool {
  color.r > 240 and 145 < color.g < 200 and 125 < color.b < color.g
}

// The second sheet's crayon is yellow. It has a little more blue in it than the yellow yarn has.
pub fn is_yellow_crayon(color: TestColor) -> Bool {
  color.r > 240 and 190 < color.g < 225 and 80 <= color.b < 170
}

// The colors at each cell of a line that runs down the sheet.
pub fn colors_down(tab: BrowserTab, x: F64, from: Int, to: Int) -> List<TestColor> {
  List.filled_by(to - from, step => color_of(tab, x, F64(from + step)))
}

// Which of red, green and blue is the strongest, which shading doesn't change.
pub fn hue(color: TestColor) -> (Bool, Bool, Bool) {
  (color.r > color.g, color.g > color.b, color.b > color.r)
}

pub fn hue_of(color: Rgb) -> (Bool, Bool, Bool) {
  (color.r > color.g, color.g > color.b, color.b > color.r)
}

// Whether a pixel could be this yarn, in some light.
pub fn is_dyed(color: TestColor, yarn: Rgb) -> Bool {
  dye = yarn.to_srgb()
  seen = shading.vec3(F32(color.r), F32(color.g), F32(color.b)).normalize_or_zero()
  (seen - shading.vec3(dye.r, dye.g, dye.b).normalize_or_zero()).length() < 0.1
}

pub fn is_steel(color: TestColor) -> Bool { 110 < color.r < color.g < color.b < color.r + 35 }

pub fn is_white(color: TestColor) -> Bool { color.r > 250 and color.g > 250 and color.b > 250 }
pub fn is_ink(color: TestColor) -> Bool { color.g < color.b < color.r < 70 }

// The page is only drawn for this look. The sheet has to be the second, whose crayon is yellow.
pub fn expect_sheet(tab: BrowserTab, colored: [(F64, F64)], bare: [(F64, F64)]) {
  skip(tab, 1s)
  for (x, y) in colored { expect is_yellow_crayon(color_of(tab, x, y)) }
  for (x, y) in bare { expect is_paper(color_of(tab, x, y)) }
  tab.set_gpu_drawing(false)
}
