// Everything that's on the table. None of it is kept on the GPU, so it outlasts the loss of one.
import ../fit/body { Dab }
import ../fit/pattern { Pattern }
import ./basket { Basket }
import ./creatures { Creature }
import ./drawing { Drawing }
import ./knitter { Knitter }
import ./needles { Needles }
import ./stage { Stage }

pub type World {
  pub readonly stage: Stage,
  pub readonly sheet_number: Int = 0,
  pub readonly drawing: Drawing,
  pub readonly basket: Basket,
  pub readonly knitter: Knitter? = none,
  pub readonly time: F32 = 0,
}

pub fn World.new(stage: Stage, seed: Int) -> World {
  var drawing = Drawing(stage, 0)
  octopus = Creature(:octopus, seed, drawing.body.extent())
  for stroke in octopus.strokes {
    for dab in stroke { drawing.press(dab) }
    drawing.lift()
  }

  knitter = Knitter(Pattern(drawing.body, Dab { at: octopus.collar(), radius: 25 }, :plump))
  World { stage, drawing, basket: Basket(stage.basket, 0, seed), knitter }
}

pub fn World.step(edit self, seconds: F32) {
  @time += seconds
  @basket.step(seconds)
  if edit @knitter is some(knitter) { knitter.step(seconds, @drawing.body, edit @basket) }
}

pub fn World.needles(self) -> List<Needles> { @knitter?.needles.values() else [] }
