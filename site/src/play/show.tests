import ./stage { Stage }

test "each species is drawn whole, dressed and admired within three minutes" {
  var world = World(each(Stage.all), 0)
  var show = Show(each(Species.all), 5, world), body = copy world.drawing.body
  show.creature.paint_on(edit body)
  while not show.is_over() {
    show.step(0.1, edit world)
    world.step(0.1)
    expect world.time < 180
  }

  expect world.drawing.body == body and world.is_dressed()
  expect (world.outfit.worn()?.stitches_made() else 0) > 500
}

test "the crayon finishes an animal that's given a collar early, and leaves the collar there" {
  var world = World(:wide, 0)
  var show = Show(:giraffe, 5, world), body = copy world.drawing.body
  show.creature.paint_on(edit body)
  while show.act != :drawing(3, 0) { show.step(0.01, edit world) }
  world.tap(show.creature.strokes[2][20].at)
  collar = world.opening.collar()
  while show.crayon_tip() is not none { show.step(0.1, edit world) }

  expect world.drawing.body == body
  expect collar is not none and world.opening.collar() == collar
}

type Play = collar | ball_in_basket | ball_in_use

// Returns false if there's nothing to do that to just now.
fn Play.attempt(self, edit world: World, head: Vec2) -> Bool {
  match self {
    :collar => {
      if not world.drawing.body.covers(world.dance().source_of(head)) { return false }
      world.tap(head)
      true
    }
    :ball_in_basket => world.tap_ball(world.basket.center)
    :ball_in_use => world.needles().first() is some(pair) and world.tap_ball(pair.ball.at)
  }
}

test "whenever a person plays with an animal, it's finished, dressed and left as they had it" (
  species: Species,
  play: Play,
  tenths: u8,
  stroke: u8,
) {
  set_time_limit(120s)
  var world = World(:wide, 0)
  var show = Show(species, 5, world), body = copy world.drawing.body
  show.creature.paint_on(edit body)
  head = show.creature.strokes[stroke % show.creature.strokes.size][10].at
  while world.time < F64(tenths) / 10 or not play.attempt(edit world, head) {
    show.step(0.1, edit world)
    world.step(0.1)
    if show.is_over() { return }
  }

  collar = copy world.opening
  for _ in 0..150 {
    show.step(1, edit world)
    world.step(1)
    expect not show.is_over()
  }

  expect world.drawing.body == body and world.opening == collar and world.is_dressed()
  expect not world.is_hand_drawn
}
