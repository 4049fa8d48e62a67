// Creatures as a child would draw them, for generated tests. Each is a wobbly outline that's
// colored in, with limbs that may curl back and make holes. They're drawn with the page's own
// crayon, on a sheet of the real size.
import math { tau }
import random { Rng }
import shading { Vec2, direction, mix, vec2 }
import ../play/creatures { Creature, Species }
import ../play/drawing { Drawing }
import ../play/face { opening_near }
import ../play/stage { Stage }
import ../testing/sheets { sheet_with }
import ./body { Body, Dab }
import ./scribbles { scribble }

// The kinds of body that generated tests are given.
pub type Subject = scribble | sketch | patchwork | animal

// Returns a body, and a collar that's somewhere on it.
pub fn Subject.draw(self, seed: u32) -> (Body, Dab) {
  match self {
    :scribble => scribble(seed)
    :sketch => sketch(seed)
    :patchwork => patchwork(seed)
    :animal => animal(seed)
  }
}

fn sketch(seed: u32) -> (Body, Dab) {
  var rng = random.new(seed)
  var drawing = Drawing(Stage.all[rng.below(2)], 0)
  draw_outline(edit drawing, edit rng)
  for _ in 0..rng.below(9) { draw_limb(edit drawing, edit rng) }
  (drawing.body, tap_anywhere(drawing.body, edit rng))
}

// A hollow outline that's been tapped here and there. Its collar may be from before that.
fn patchwork(seed: u32) -> (Body, Dab) {
  var rng = random.new(seed)
  strokes = hollow_outline(edit rng)
  var world = sheet_with(strokes)
  (nose, tail) = (strokes[0][0], strokes[1][0])
  world.tap(somewhere_on(world.drawing.body, edit rng))
  for _ in 0..rng.between(1, 4) { world.tap(nose.mix(tail, between(edit rng, 0, 1))) }
  (world.drawing.body, world.opening.collar() else panic("a tap on the body gave no collar"))
}

// One of the creatures that draw themselves, with its collar moved.
fn animal(seed: u32) -> (Body, Dab) {
  var rng = random.new(seed), body = Body(360, 240)
  Creature(Species.all[seed % Species.all.size], seed, body.extent()).paint_on(edit body)
  (body, tap_anywhere(body, edit rng))
}

// The crayon may stop short of where it began, or overshoot.
fn draw_outline(edit drawing: Drawing, edit rng: Rng) {
  center =
    drawing.body.extent() * vec2(between(edit rng, 0.25, 0.75), between(edit rng, 0.25, 0.75))
  size = vec2(between(edit rng, 20, 90), between(edit rng, 20, 80))
  (lobes, wobble) = (F32(rng.between(2, 7)), between(edit rng, 0, 0.45))
  start = between(edit rng, 0, tau)
  for step in 0..rng.between(59, 70) {
    angle = start + tau * F32(step) / 60
    swell = 1 + wobble * (angle * lobes).sin() + between(edit rng, -0.04, 0.04)
    drawing.press(drawing.freehand_dab(center + direction(angle) * size * swell))
  }

  // Some are left as hoops, as they would be if they were drawn in two strokes.
  gap = drawing.stroke[0].at - drawing.stroke[drawing.stroke.size - 1].at
  if gap.length() <= 40 { drawing.color_in() }
  drawing.lift()
}

fn draw_limb(edit drawing: Drawing, edit rng: Rng) {
  var at = somewhere_on(drawing.body, edit rng), heading = between(edit rng, 0, tau)
  curl = between(edit rng, -0.15, 0.15)
  for _ in 0..rng.between(5, 35) {
    drawing.press(drawing.freehand_dab(at))
    heading += curl + between(edit rng, -0.3, 0.3)
    at += direction(heading) * 6
  }

  drawing.color_in()
  drawing.lift()
}

// The strokes of a hollow creature: a back, a belly that meets it in two corners, and some lines
// across them. It may hang off the sheet, and the belly may stop short.
pub fn hollow_outline(edit rng: Rng) -> List<List<Vec2>> {
  nose = vec2(between(edit rng, 0, 140), between(edit rng, 30, 210))
  tail = vec2(between(edit rng, 220, 360), between(edit rng, 30, 210))
  chin = nose + vec2(between(edit rng, 0, 20), 0)
  var strokes: List<List<Vec2>> = [bow(nose, tail, between(edit rng, 10, 90))]
  strokes.push(bow(tail, chin, between(edit rng, 10, 90)))
  for _ in 0..rng.below(4) {
    (top, bottom) = (between(edit rng, 60, 300), between(edit rng, 60, 300))
    strokes.push(bow(vec2(top, 10), vec2(bottom, 230), between(edit rng, -40, 40)))
  }

  strokes
}

pub fn bow(from: Vec2, to: Vec2, bulge: F32) -> List<Vec2> {
  aside = (to - from).perpendicular().normalize_or_zero() * bulge
  List.filled_by(21, step => from.mix(to, F32(step) / 20) + aside * (tau * F32(step) / 40).sin())
}

fn tap_anywhere(body: Body, edit rng: Rng) -> Dab {
  opening_near(body, somewhere_on(body, edit rng)) else panic("a tap on the body gave no collar")
}

fn somewhere_on(body: Body, edit rng: Rng) -> Vec2 {
  loop {
    at = body.extent() * vec2(between(edit rng, 0, 1), between(edit rng, 0, 1))
    if body.covers(at) { return at }
  }
}

fn between(edit rng: Rng, low: F32, high: F32) -> F32 { mix(low, high, F32(rng.float())) }
