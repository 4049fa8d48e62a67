// Everything that's on the table. None of it is kept on the GPU, so it outlasts the loss of one.
import shading { Vec2 }
import ../fit/body { Dab }
import ../fit/pattern { Pattern }
import ./basket { Basket }
import ./creatures { Creature }
import ./drawing { Drawing }
import ./face { Face, opening_near }
import ./knitter { Knitter }
import ./needles { Needles }
import ./stage { Stage }

pub type World {
  pub readonly stage: Stage,
  pub readonly sheet_number: Int = 0,
  pub readonly drawing: Drawing,
  pub readonly basket: Basket,
  pub readonly knitter: Knitter? = none,
  pub readonly collar: Dab? = none,
  pub readonly face: Face = Face {},
  pub readonly time: F32 = 0,
}

pub fn World.new(stage: Stage, seed: Int) -> World {
  var drawing = Drawing(stage, 0)
  octopus = Creature(:octopus, seed, drawing.body.extent())
  for stroke in octopus.strokes {
    for dab in stroke { drawing.press(dab) }
    drawing.lift()
  }

  var world = World { stage, drawing, basket: Basket(stage.basket, 0, seed) }
  world.place_collar(octopus.collar())
  world
}

pub fn World.place_collar(edit self, at: Vec2) {
  collar = opening_near(@drawing.body, at) else return
  @collar = collar
  @knitter = Knitter(Pattern(@drawing.body, collar, :plump))
}

pub fn World.step(edit self, seconds: F32) {
  @time += seconds
  @basket.step(seconds)
  if edit @knitter is some(knitter) { knitter.step(seconds, @drawing.body, edit @basket) }
  @face.step(seconds, @collar, @needles().first()?.at, @warmth())
}

// The last of the warmth comes all at once, with the last stitch.
fn World.warmth(self) -> F32 {
  knitter = @knitter else return 0
  if knitter.is_done() { return 1 }
  0.7 * F32(knitter.stitches_made()) / F32(max(knitter.stitches_planned(), 1))
}

pub fn World.needles(self) -> List<Needles> { @knitter?.needles.values() else [] }
