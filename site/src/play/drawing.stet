// What's been drawn on the sheet.
import shading { Rgb, Vec2, mix, saturate, srgb }
import ../fit/body { Body, Dab }
import ./stage { Stage }

const crayons = [
  srgb(0xf79a86), srgb(0xf5c451), srgb(0xf59a4e), srgb(0xef7a6d), srgb(0xc7a2e8), srgb(0xc99a6b),
  srgb(0x9fd06c),
]

// `marks` counts the changes to the body, so that it's only sent to the GPU when it's new. `stroke`
// is the one that's being drawn, and is empty while the crayon is off the paper.
pub type Drawing {
  pub readonly body: Body,
  pub readonly color: Rgb,
  pub readonly marks: Int = 0,
  pub readonly stroke: List<Dab> = [],
  is_limb: Bool = false,
}

// Each sheet is drawn on with the next crayon in the box.
pub fn Drawing.new(stage: Stage, sheet_number: Int) -> Drawing {
  Drawing {
    body: Body(stage.sheet_width, stage.sheet_height),
    color: crayons[sheet_number % crayons.size],
  }
}

pub fn Drawing.restored(take body: Body, color: Rgb) -> Drawing { Drawing { body, color } }

pub fn Drawing.carry_on_from(edit self, before: Drawing) { @marks = before.marks + 1 }

// Puts the crayon down, or moves it on if it's down already.
pub fn Drawing.press(edit self, dab: Dab) {
  if @stroke.is_empty() { @is_limb = @body.covers(dab.at) }
  @body.paint(@stroke.last() else dab, dab)
  @stroke.push(dab)
  @marks += 1
}

// The dab that a person makes by dragging to a place. A stroke that starts on the body is a limb,
// and tapers as it goes.
pub fn Drawing.freehand_dab(self, at: Vec2) -> Dab {
  radius = if @is_limb and not @stroke.is_empty() {
    mix(12.5, 6.5, saturate(@stroke_length() / 130))
  } else {
    8
  }

  Dab { at, radius }
}

// Colors in the stroke, if it has come most of the way back to where it began. Any loop that it has
// closed is colored in too, unless that's the curl of a limb.
pub fn Drawing.color_in(edit self) {
  (some(first), some(last)) = (@stroke.first(), @stroke.last()) else return
  if (first.at - last.at).length() <= min(@stroke_length() / 5, 40) {
    @body.paint(last, first)
    @body.fill_closed_stroke(@stroke)
  }

  if not @is_limb { @body.fill_loops_in_stroke(@stroke) }
  @marks += 1
}

pub fn Drawing.change_to(edit self, take body: Body) {
  @body = body
  @marks += 1
}

pub fn Drawing.lift(edit self) { @stroke.clear() }

fn Drawing.stroke_length(self) -> F32 {
  var length: F32 = 0
  for index in 1..@stroke.size {
    length += (@stroke[index].at - @stroke[index - 1].at).length()
  }

  length
}
