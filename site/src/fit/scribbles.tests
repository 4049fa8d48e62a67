// Bodies for generated tests. Their strokes cross, graze each other and run off the sheet, which
// makes holes, slits and necks that no tidy example would have.
import random
import shading { Vec2, vec2 }
import ./body { Body, Dab }

// Returns a body, and a collar that's somewhere on it.
pub fn scribble(seed: u32) -> (Body, Dab) {
  var rng = random.new(seed), body = Body(110, 90)
  for _ in 0..rng.between(1, 5) {
    body.paint_stroke(List.filled_by(rng.between(1, 4), _ => Dab {
      at: anywhere(edit rng),
      radius: F32(rng.between(3, 14)),
    }))
  }

  loop {
    at = anywhere(edit rng)
    if body.covers(at) { return (body, Dab { at, radius: F32(rng.between(9, 20)) }) }
  }
}

fn anywhere(edit rng: random.Rng) -> Vec2 { vec2(F32(rng.float()) * 110, F32(rng.float()) * 90) }

// How many of four points round a place are on the body.
pub fn corners_on(body: Body, at: Vec2, reach: F32) -> Int {
  [vec2(-1, -1), vec2(1, -1), vec2(-1, 1), vec2(1, 1)].count(way => body.covers(at + way * reach))
}
