// Creatures as a child would draw them, for generated tests. Each is a wobbly outline that's
// colored in, with limbs that may curl back and make holes. They're drawn with the page's own
// crayon, on a sheet of the real size.
import math { tau }
import random { Rng }
import shading { Vec2, direction, mix, vec2 }
import ../play/creatures { Creature, Species }
import ../play/drawing { Drawing }
import ../play/face { opening_near }
import ../play/stage { Stage }
import ./body { Body, Dab }
import ./scribbles { scribble }

// The kinds of body that generated tests are given.
pub type Subject = scribble | sketch | animal

// Returns a body, and a collar that's somewhere on it.
pub fn Subject.draw(self, seed: u32) -> (Body, Dab) {
  match self {
    :scribble => scribble(seed)
    :sketch => sketch(seed)
    :animal => animal(seed)
  }
}

fn sketch(seed: u32) -> (Body, Dab) {
  var rng = random.new(seed)
  var drawing = Drawing(Stage.all[rng.below(2)], 0)
  draw_outline(edit drawing, edit rng)
  for _ in 0..rng.below(9) { draw_limb(edit drawing, edit rng) }
  (drawing.body, tap_anywhere(drawing.body, edit rng))
}

// One of the creatures that draw themselves, with its collar moved.
fn animal(seed: u32) -> (Body, Dab) {
  var rng = random.new(seed), body = Body(360, 240)
  Creature(Species.all[seed % Species.all.size], seed, body.extent()).paint_on(edit body)
  (body, tap_anywhere(body, edit rng))
}

// The crayon may stop short of where it began, or overshoot.
fn draw_outline(edit drawing: Drawing, edit rng: Rng) {
  center =
    drawing.body.extent() * vec2(between(edit rng, 0.25, 0.75), between(edit rng, 0.25, 0.75))
  size = vec2(between(edit rng, 20, 90), between(edit rng, 20, 80))
  (lobes, wobble) = (F32(rng.between(2, 7)), between(edit rng, 0, 0.45))
  start = between(edit rng, 0, tau)
  for step in 0..rng.between(59, 70) {
    angle = start + tau * F32(step) / 60
    swell = 1 + wobble * (angle * lobes).sin() + between(edit rng, -0.04, 0.04)
    drawing.press(drawing.freehand_dab(center + direction(angle) * size * swell))
  }

  // Some are left as hoops, as they would be if they were drawn in two strokes.
  gap = drawing.stroke[0].at - drawing.stroke[drawing.stroke.size - 1].at
  if gap.length() <= 40 { drawing.color_in() }
  drawing.lift()
}

fn draw_limb(edit drawing: Drawing, edit rng: Rng) {
  var at = somewhere_on(drawing.body, edit rng), heading = between(edit rng, 0, tau)
  curl = between(edit rng, -0.15, 0.15)
  for _ in 0..rng.between(5, 35) {
    drawing.press(drawing.freehand_dab(at))
    heading += curl + between(edit rng, -0.3, 0.3)
    at += direction(heading) * 6
  }

  drawing.color_in()
  drawing.lift()
}

fn tap_anywhere(body: Body, edit rng: Rng) -> Dab {
  opening_near(body, somewhere_on(body, edit rng)) else panic("a tap on the body gave no collar")
}

fn somewhere_on(body: Body, edit rng: Rng) -> Vec2 {
  loop {
    at = body.extent() * vec2(between(edit rng, 0, 1), between(edit rng, 0, 1))
    if body.covers(at) { return at }
  }
}

fn between(edit rng: Rng, low: F32, high: F32) -> F32 { mix(low, high, F32(rng.float())) }
