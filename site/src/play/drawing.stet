// What's been drawn on the sheet.
import shading { Rgb, srgb }
import ../fit/body { Body, Dab }
import ./stage { Stage }

const crayons = [
  srgb(0xf79a86), srgb(0xf5c451), srgb(0xf59a4e), srgb(0xef7a6d), srgb(0xc7a2e8), srgb(0xc99a6b),
  srgb(0x9fd06c),
]

// `marks` counts the changes to the body, so that it's only sent to the GPU when it's new.
pub type Drawing {
  pub readonly body: Body,
  pub readonly color: Rgb,
  pub readonly marks: Int = 0,
  stroke: List<Dab> = [],
}

// Each sheet is drawn on with the next crayon in the box.
pub fn Drawing.new(stage: Stage, sheet_number: Int) -> Drawing {
  Drawing {
    body: Body(stage.sheet_width, stage.sheet_height),
    color: crayons[sheet_number % crayons.size],
  }
}

// Puts the crayon down, or moves it on if it's down already.
pub fn Drawing.press(edit self, dab: Dab) {
  @body.paint(@stroke.last() else dab, dab)
  @stroke.push(dab)
  @marks += 1
}

pub fn Drawing.lift(edit self) { @stroke.clear() }
