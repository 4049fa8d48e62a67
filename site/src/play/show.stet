// What happens when nobody is playing.
import ./creatures { Creature }
import ./stage { Stage }
import ./world { World }

// The page opens on an octopus that already has its collar.
pub fn first_scene(stage: Stage) -> World {
  var world = World(stage, 0)
  octopus = Creature(:octopus, 1, world.drawing.body.extent())
  for stroke in octopus.strokes {
    for dab in stroke { world.press_crayon(dab) }
    world.lift_crayon(false)
  }

  world.tap(octopus.collar())
  world
}
