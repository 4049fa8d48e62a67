import random
import shading { vec2 }
import ../testing/sheets { sheet_with }

// The bigger sheet reaches this many cells past each edge, which is farther than any stroke does.
const overhang = 100

// The model draws on a sheet that has room for the whole stroke.
fn on_bigger_sheet(strokes: [List<Vec2>]) -> Body {
  var drawing = Drawing.restored(Body(360 + 2 * overhang, 240 + 2 * overhang), shading.black)
  for stroke in strokes {
    for at in stroke { drawing.press(drawing.freehand_dab(at + F32(overhang))) }
    drawing.color_in()
    drawing.lift()
  }

  drawing.body
}

fn reaches(stroke: [Vec2], inset: F32) -> Bool {
  sheet = Body(360, 240)
  for index in 1..stroke.size {
    for step in 0..=1000 {
      at = stroke[index - 1].mix(stroke[index], F32(step) / 1000)
      if sheet.is_on_sheet(at, inset: inset) { return true }
    }
  }

  false
}

type Shape = scribble | closed | limb | by_a_corner

test "a stroke is what it would be on a bigger sheet, or nothing if it misses the paper" (
  shape: Shape,
  seed: u32,
) {
  set_time_limit(120s)
  var rng = random.new(seed), strokes = List<List<Vec2>>()
  var stroke = List.filled_by(
    rng.between(2, 8),
    _ => vec2(F32(rng.between(-80, 440)), F32(rng.between(-80, 320))),
  )

  match shape {
    :scribble => {}
    :closed => stroke.push(stroke[0] + vec2(F32(rng.between(-30, 30)), 0))
    :by_a_corner => for edit at in stroke { at = at / 4 - 60 }
    :limb => {
      stroke.insert(0, vec2(30, 30))
      strokes.push([vec2(30, 30)])
    }
  }

  strokes.push(stroke)
  body = sheet_with(strokes).drawing.body
  if reaches(stroke, 0) {
    bigger = on_bigger_sheet(strokes)
    for y in 0..240 {
      for x in 0..360 {
        expect body.has_cell(x, y) == bigger.has_cell(x + overhang, y + overhang)
      }
    }
  } else if not reaches(stroke, -1) {
    expect body.is_empty()
  }
}
