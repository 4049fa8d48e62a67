import shading { direction, vec2 }

fn World.drag(edit self, places: [Vec2]) {
  for at in places { @press_crayon(@drawing.freehand_dab(at)) }
  @lift_crayon(true)
}

fn World.wait(edit self, seconds: Int) {
  for _ in 0..seconds * 10 { @step(0.1) }
}

// Twenty steps would close the circle.
fn arc(steps: Size) -> List<Vec2> {
  List.filled_by(steps, step => vec2(100, 100) + direction(F32(step) * 0.314) * 40)
}

fn blob() -> World {
  var world = World(:wide, 0)
  world.drag(arc(20))
  world
}

test "an outline is colored in if it's nearly closed" {
  expect blob().drawing.body.covers(vec2(100, 100))
  var world = World(:wide, 0)
  world.drag(arc(14))
  expect not world.drawing.body.covers(vec2(100, 100))
}

test "nothing is knitted until the body is tapped" {
  var world = blob()
  world.tap(vec2(300, 100))
  world.wait(5)
  expect world.knitter is none and world.face.radius > 20

  world.tap(vec2(100, 100))
  world.wait(20)
  expect world.is_dressed()
}

test "a new limb unravels the cardigan, and a larger one is knitted from the same collar" {
  var world = blob()
  world.tap(vec2(90, 90))
  world.wait(20)
  (collar, before) = (world.opening, world.knitter?.stitches_made() else 0)

  world.drag([vec2(130, 100), vec2(240, 100)])
  world.wait(1)
  expect world.knitter is none
  world.wait(40)
  expect world.is_dressed() and world.opening == collar
  expect (world.knitter?.stitches_made() else 0) > before + 50
}

test "undo takes back a stroke, and the collar if it was on that" {
  var world = blob()
  world.drag([vec2(130, 100), vec2(240, 100)])
  world.tap(vec2(220, 100))
  world.wait(2)
  world.undo()
  world.wait(5)

  expect world.drawing.body == blob().drawing.body
  expect world.knitter is none and not world.has_collar
}

test "a ball that's tapped in the basket is knitted with, until it's tapped again" {
  var world = blob()
  world.tap(vec2(100, 100))
  world.wait(1)
  chosen = world.basket.on_top[7]
  world.tap(chosen.at)
  world.wait(1)
  in_use = world.needles()[0].ball
  expect in_use.yarn == chosen.yarn and in_use.length < chosen.length

  world.tap(in_use.at)
  expect world.needles()[0].ball.yarn != chosen.yarn and not world.is_outgrown
  expect world.basket.returning.map(ball => ball.length) == [in_use.length]
}
