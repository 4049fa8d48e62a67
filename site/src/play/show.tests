import ./stage { Stage }

test "each species is drawn whole, dressed and admired within three minutes" {
  var world = World(each(Stage.all), 0)
  var show = Show(each(Species.all), 5, world), body = copy world.drawing.body
  show.creature.paint_on(edit body)
  while not show.is_over() {
    show.step(0.1, edit world)
    world.step(0.1)
    expect world.time < 180
  }

  expect world.drawing.body == body and world.is_dressed()
  expect (world.knitter?.stitches_made() else 0) > 500
}
