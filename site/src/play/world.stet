// Everything that's on the table. None of it is kept on the GPU, so it outlasts the loss of one.
import ./creatures { Creature }
import ./drawing { Drawing }
import ./stage { Stage }

pub type World {
  pub readonly stage: Stage,
  pub readonly sheet_number: Int = 0,
  pub readonly drawing: Drawing,
}

pub fn World.new(stage: Stage, seed: Int) -> World {
  var drawing = Drawing(stage, 0)
  for stroke in Creature(:octopus, seed, drawing.body.extent()).strokes {
    for dab in stroke { drawing.press(dab) }
    drawing.lift()
  }

  World { stage, drawing }
}
