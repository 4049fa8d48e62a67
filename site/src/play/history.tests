// What Undo takes back, and what it brings back.
import shading { Vec2, vec2 }
import ../fit/gauge { Gauge }
import ../testing/sheets { Deed, draw, dress, egg, hoop, knit_until, pass_time, sheet_with }
import ./keepsake { KeptBall }
import ./leftovers { Yarn }
import ./notation { written_rows }
import ./show { Show }
import ./world { World }

const middle = vec2(180, 120)
const limb = [vec2(260, 120), vec2(350, 120)]
const other_limb = [vec2(100, 120), vec2(10, 120)]

fn knit_to_row(edit world: World, row: Int) {
  knit_until(edit world, now => now.outfit.worn()?.knitting.rows.size == row)
}

fn begun_egg() -> World {
  var world = sheet_with([egg()])
  world.tap(middle)
  world
}

fn dressed_egg() -> World {
  var world = begun_egg()
  pass_time(edit world, 3s)
  expect world.tap_ball(world.basket.center)
  dress(edit world)
  world
}

// Each stitch's place and color.
fn stitches_of(world: World) -> List<(Vec2, Yarn)> {
  var stitches = List<(Vec2, Yarn)>()
  knitter = world.outfit.worn() else return []
  for number, row in knitter.knitting.rows + [knitter.knitting.current] {
    for index, stitch in row.stitches {
      stitches.push((knitter.pattern.rows[number][index].at, knitter.yarns[stitch.ball]))
    }
  }

  stitches
}

// Each sleeve with its ball, beginning with the one that has had it the longest.
fn balls_of(world: World) -> List<(Int, KeptBall)> {
  pairs = world.needles().sorted_by(pair => pair.ball_number)
  pairs.map(pair => (pair.latest.sleeve, pair.ball.kept()))
}

fn expect_back(world: World, before: World) {
  expect world.drawing.body == before.drawing.body and world.opening is :collared(_)
  expect (world.opening, world.gauge) == (before.opening, before.gauge)
  expect stitches_of(world) == stitches_of(before) and not stitches_of(world).is_empty()
  expect world.outfit.worn()?.progress() == before.outfit.worn()?.progress()
  expect world.outfit.worn().map(written_rows) == before.outfit.worn().map(written_rows)
  expect world.is_dressed() == before.is_dressed() and balls_of(world) == balls_of(before)
}

type Slip = stroke | collar | same_collar | size

fn Slip.make(self, edit world: World) {
  match self {
    :stroke => draw(edit world, limb)
    :collar => world.tap(vec2(120, 120))
    :same_collar => world.tap(middle)
    :size => world.set_gauge(:chunky)
  }
}

test "Undo brings a cardigan back at once, however far the next one has got" {
  before = dressed_egg()
  var world = copy before
  each(Slip.all).make(edit world)
  pass_time(edit world, each(0s, 500ms, 6s, 1m))
  expect stitches_of(world) != stitches_of(before)
  world.undo()
  expect_back(world, before)
  pass_time(edit world, 3s)
  expect stitches_of(world) == stitches_of(before)

  world.undo()
  expect world.drawing.body.is_empty() and not world.can_undo()
}

test "a half-done cardigan carries on from its ball, and ends with as many stitches" {
  var before = begun_egg()
  knit_to_row(edit before, 5)
  var world = copy before
  draw(edit world, limb)
  pass_time(edit world, 500ms)
  world.undo()
  expect_back(world, before)

  made = stitches_of(world).size
  knit_until(edit world, now => stitches_of(now).size > made)
  knitting = world.outfit.worn()?.knitting else panic("nothing was knitted")
  next = knitting.current.stitches[0]
  expect knitting.balls[next.ball].id == before.needles()[0].ball.id
  dress(edit world)
  dress(edit before)
  expect stitches_of(world).size == stitches_of(before).size
}

fn half_done_octopus() -> World {
  var world = World(:wide, 0)
  _ = Show.opening(edit world)
  knit_until(edit world, now => now.needles().size == 8)
  world
}

test "a half-done cardigan's balls wait for it, however much is knitted meanwhile" {
  before = half_done_octopus()
  var world = copy before
  for gauge in [Gauge.chunky, :fine] {
    world.set_gauge(gauge)
    dress(edit world)
  }

  for _ in 0..2 { world.undo() }
  expect_back(world, before)
}

test "once a step is forgotten, its balls come up again" {
  var world = begun_egg()
  knit_until(edit world, now => now.needles().any(pair => pair.ball.length >= 50))
  ball = world.needles()[0].ball
  for _ in 0..=most_steps { draw(edit world, limb) }
  dress(edit world)
  expect world.basket.on_top.any(it => it.id == ball.id)
    or world.outfit.worn()?.knitting.balls.any(it => it.id == ball.id) == true
}

test "a ball that was down to a scrap comes back too" {
  var before = begun_egg()
  knit_until(edit before, now => now.needles().any(pair => 4 < pair.ball.length < 50))
  var world = copy before
  draw(edit world, limb)
  pass_time(edit world, 1s)
  world.undo()
  expect_back(world, before)
}

test "each Undo brings back the cardigan before" {
  plain = dressed_egg()
  var one_limb = copy plain
  draw(edit one_limb, limb)
  dress(edit one_limb)
  var world = copy one_limb
  draw(edit world, other_limb)
  dress(edit world)
  for before in [one_limb, plain] {
    world.undo()
    expect_back(world, before)
  }

  expect stitches_of(World.restored(world.keepsake(), 7)) == stitches_of(plain)
}

test "a collar or a size that unravels nothing is no step, and nor is a ball" {
  var world = sheet_with([egg()])
  world.set_gauge(:fine)
  world.tap(vec2(120, 120))

  // The needles are out, but haven't made a stitch.
  world.step(0)
  expect world.outfit.worn()?.stitches_made() == 0
  world.tap(middle)
  pass_time(edit world, 3s)
  world.set_gauge(:fine)
  expect world.tap_ball(world.basket.center) and world.tap_ball(world.needles()[0].ball.at)
  world.undo()
  expect world.drawing.body.is_empty() and world.gauge == :fine and not world.can_undo()
}

test "a collar and a size that are chosen while a cardigan unravels go with the step" {
  before = dressed_egg()
  var world = copy before
  draw(edit world, limb)
  world.tap(vec2(120, 120))
  world.set_gauge(:fine)
  pass_time(edit world, 5s)
  world.undo()
  expect_back(world, before)
}

test "undoing a stroke that unraveled nothing leaves the collar, and the knitting starts again" {
  var world = sheet_with([egg(), limb])
  world.tap(middle)
  dress(edit world)
  collar = copy world.opening
  world.undo()
  expect world.drawing.body == begun_egg().drawing.body and stitches_of(world).is_empty()
  expect world.opening is :collared(_) and world.opening == collar
  knit_to_row(edit world, 1)
}

test "a stroke that's still being drawn is undone too" {
  before = dressed_egg()
  var world = copy before
  world.drag_crayon(limb)
  world.undo()
  world.lift_crayon(:color_in)
  expect_back(world, before)
}

// The model has a copy of the whole sheet from before each step. The hoop has a patch to color in.
test "whatever a person does, Undo goes back through just their steps" (deeds: [Deed; 14]) {
  set_time_limit(120s)
  var world = World.restored(sheet_with(hoop()).keepsake(), 0), model = List<World>()
  world.tap(vec2(92, 120))
  pass_time(edit world, 2s)
  for deed in deeds {
    before = copy world
    match deed {
      :tap(x, y) => world.tap(vec2(90 + F32(x), 120 - F32(y % 64)))
      :undo => if model.pop() is some(step) { expect_undone(edit world, step) }
      else => deed.carry_out(edit world, root: vec2(92, 120))
    }

    has_unraveled = not stitches_of(before).is_empty() and stitches_of(world).is_empty()
    has_drawn = world.drawing.marks != before.drawing.marks
    if deed != :undo and (has_unraveled or has_drawn) { model.push(before) }
    pass_time(edit world, 300ms)
  }

  for step in reverse model { expect_undone(edit world, step) }
  expect not world.can_undo()
}

fn expect_undone(edit world: World, step: World) {
  gauge = copy world.gauge
  world.undo()
  if not stitches_of(step).is_empty() { return expect_back(world, step) }
  expect world.drawing.body == step.drawing.body and world.gauge == gauge
  expect stitches_of(world).is_empty()
}

test "Undo reaches back thirty strokes, and no further" {
  var world = World(:wide, 0), bodies = List<Body>()
  for line in 0..32 {
    bodies.push(world.drawing.body)
    draw(edit world, [vec2(F32(10 * line), 20), vec2(F32(10 * line), 40)])
  }

  for body in reverse bodies[2..] {
    world.undo()
    expect world.drawing.body == body
  }

  expect not world.can_undo()
}
