// What Undo takes back, and what it brings back.
import shading { Vec2, vec2 }
import ./world { World }

fn draw(edit world: World, places: [Vec2]) {
  for at in places { world.drag_crayon(at) }
  world.lift_crayon(true)
}

test "Undo reaches back thirty strokes, and no further" {
  var world = World(:wide, 0), bodies = List<Body>()
  for line in 0..32 {
    bodies.push(world.drawing.body)
    draw(edit world, [vec2(F32(10 * line), 20), vec2(F32(10 * line), 40)])
  }

  for body in reverse bodies[2..] {
    world.undo()
    expect world.drawing.body == body
  }

  expect not world.can_undo()
}
