import ./stage { Stage }

test "each species is drawn whole, dressed and admired within three minutes" {
  var world = World(each(Stage.all), 0)
  var show = Show(each(Species.all), 5, world), body = copy world.drawing.body
  show.creature.paint_on(edit body)
  while not show.is_over() {
    show.step(0.1, edit world)
    world.step(0.1)
    expect world.time < 180
  }

  expect world.drawing.body == body and world.is_dressed()
  expect (world.knitter?.stitches_made() else 0) > 500
}

test "the crayon finishes an animal that's given a collar early, and leaves the collar there" {
  var world = World(:wide, 0)
  var show = Show(:giraffe, 5, world), body = copy world.drawing.body
  show.creature.paint_on(edit body)
  while show.act != :drawing(3, 0) { show.step(0.01, edit world) }
  world.tap(show.creature.strokes[2][20].at)
  collar = copy world.opening
  while show.crayon_tip() is not none { show.step(0.1, edit world) }

  expect world.drawing.body == body
  expect world.has_collar and world.opening == collar
}
