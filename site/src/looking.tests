// Helpers for the tests that look at the page's picture. Their places are in the sheet's cells.
import shading { Rgb }
import test_tabs { BrowserTab, TestColor, becomes_true, css, open_blank_tab, wait }
import ./fit/sketches { egg }
import ./play/show { Show }
import ./play/world { World }

// A test that only reads the page's words is far quicker if nothing is drawn.
pub fn open_page(is_drawn: Bool = true, window: (Int, Int) = (956, 680)) -> BrowserTab {
  tab = open_blank_tab()
  tab.add_gpu()
  tab.set_gpu_drawing(is_drawn)
  tab.resize(window.0, window.1)
  tab.set_frame_rate(10)
  tab.visit("/")
  wait(300ms)
  tab
}

// The page's first creature is always the same, so a twin of its world says where to look.
pub fn twin_after(frames: Int) -> World {
  var twin = World(:wide, 0)
  _ = Show.opening(edit twin)
  for _ in 0..frames { twin.step(0.1) }
  twin
}

pub const laptop = (1280, 820)

// The wide stage is 478 cells by 256, and these windows are just as wide as it is.
pub fn pixel_of(tab: BrowserTab, x: F64, y: F64) -> (F64, F64) {
  canvas = tab.bounding_box(css(".tabletop canvas"))
  cell = canvas.width / 478
  ((x + 108) * cell, (y - 120) * cell + canvas.height / 2)
}

pub fn color_of(tab: BrowserTab, x: F64, y: F64) -> TestColor {
  (across, down) = pixel_of(tab, x, y)
  tab.color_at(css(".tabletop canvas"), across, down)
}

pub fn is_paper(color: TestColor) -> Bool {
  color.r > 240 and color.g > 232 and 215 < color.b < 232
}

pub fn is_cloth(color: TestColor) -> Bool { color.r < 60 and 60 < color.g < color.b < 115 }

pub fn is_pink_crayon(color: TestColor) -> Bool {
  color.r > 240 and 145 < color.g < 200 and 125 < color.b < color.g
}

// The second sheet's crayon is yellow. It has a little more blue in it than the yellow yarn has.
pub fn is_yellow_crayon(color: TestColor) -> Bool {
  color.r > 240 and 190 < color.g < 225 and 80 <= color.b < 170
}

// Lets time pass without drawing it, which is slow in software.
pub fn skip(tab: BrowserTab, time: Duration) {
  tab.set_gpu_drawing(false)
  wait(time)
  tab.set_gpu_drawing(true)
  wait(200ms)
}

// The colors at each cell of a line that runs down the sheet.
pub fn colors_down(tab: BrowserTab, x: F64, from: Int, to: Int) -> List<TestColor> {
  List.filled_by(to - from, step => color_of(tab, x, F64(from + step)))
}

// Which of red, green and blue is the strongest, which shading doesn't change.
pub fn hue(color: TestColor) -> (Bool, Bool, Bool) {
  (color.r > color.g, color.g > color.b, color.b > color.r)
}

pub fn hue_of(color: Rgb) -> (Bool, Bool, Bool) {
  (color.r > color.g, color.g > color.b, color.b > color.r)
}

// Whether a pixel could be this yarn, in some light.
pub fn is_dyed(color: TestColor, yarn: Rgb) -> Bool {
  dye = yarn.to_srgb()
  seen = shading.vec3(F32(color.r), F32(color.g), F32(color.b)).normalize_or_zero()
  (seen - shading.vec3(dye.r, dye.g, dye.b).normalize_or_zero()).length() < 0.1
}

pub fn is_steel(color: TestColor) -> Bool { 110 < color.r < color.g < color.b < color.r + 35 }

pub fn is_white(color: TestColor) -> Bool { color.r > 250 and color.g > 250 and color.b > 250 }
pub fn is_ink(color: TestColor) -> Bool { color.g < color.b < color.r < 70 }

// Presses at the first place, and lets go at the last. With only one, that's a tap.
pub fn drag_through(tab: BrowserTab, places: [(F64, F64)]) {
  for index, (x, y) in places {
    (across, down) = pixel_of(tab, x, y)
    tab.point_at(css("canvas"), across, down)
    if index == 0 { tab.pointer_down() }
  }

  tab.pointer_up()
}

pub fn draw_egg(tab: BrowserTab) { drag_through(tab, egg().map(at => (F64(at.x), F64(at.y)))) }

pub fn tally(tab: BrowserTab) -> List<Text> { tab.texts(css(".tally > *")) }

// Lets the knitting finish, and returns its figures.
pub fn finish_knitting(tab: BrowserTab) -> ignorable List<Text> {
  tab.click("Hurry")
  expect becomes_true(90s, () => tab.is_visible("Cast off"))
  tab.click("Hurry")
  tally(tab)
}

// The show's animal is dressed, and the next comes ten seconds later. Returns the first's figures.
pub fn expect_show_to_go_on(tab: BrowserTab, next: Str) -> ignorable List<Text> {
  (heading, dressed) = (tab.texts(css("h1")), finish_knitting(tab))
  wait(9500ms)
  expect tab.texts(css("h1")) == heading
  wait(1s)
  expect tab.texts(css("h1")) == ["Cardigan for {next}"]
  dressed
}

pub fn written_pattern(tab: BrowserTab) -> List<Text> {
  tab.click("Pattern")
  rows = tab.texts(css("tbody tr"))
  tab.click("Close")
  rows
}

pub fn reload(tab: BrowserTab, after: Duration = 3s) {
  wait(after)
  tab.reload()
  wait(300ms)
}

// The rest are for the wardrobe, whose places count from 1.
pub fn in_wardrobe(place: Int, selector: Str) -> Text {
  css("#rail li:nth-child({place}) {selector}")
}

pub fn names_in_wardrobe(tab: BrowserTab) -> List<Text> {
  tab.click("Wardrobe")
  names = tab.texts(css("#rail strong"))
  tab.click("Close")
  names
}

pub fn name_newest(tab: BrowserTab, name: Str) {
  tab.click("Wardrobe")
  tab.type(in_wardrobe(1, "input"), name)
  tab.click("Close")
}

pub fn choose(tab: BrowserTab, place: Int) {
  tab.click("Wardrobe")
  tab.click(in_wardrobe(place, ".choose"))
}
