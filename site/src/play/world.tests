import shading { direction, vec2 }
import ../fit/body { middle_of }
import ../testing/sheets { Deed, draw, dress, knit_until, pass_time, sheet_with }

// Twenty steps would close the circle.
fn arc(steps: Size) -> List<Vec2> {
  List.filled_by(steps, step => vec2(100, 100) + direction(F32(step) * 0.314) * 40)
}

fn blob() -> World { sheet_with([arc(20)]) }

test "an outline is colored in if it's nearly closed" {
  expect blob().drawing.body.covers(vec2(100, 100))
  var world = World(:wide, 0)
  draw(edit world, arc(14))
  expect not world.drawing.body.covers(vec2(100, 100))
}

test "an outline is colored in however many times the crayon goes round" {
  var world = World(:wide, 0)
  draw(edit world, arc(each(23, 40, 60)))
  expect world.drawing.body.covers(vec2(100, 100))
  expect world.drawing.body.share_covered(vec2(100, 100), each(F32(15), 30)) == 1
}

test "an outline that overshoots by a quarter of a turn is colored in" {
  var world = World(:wide, 0)
  draw(edit world, arc(26))
  expect world.drawing.body.covers(vec2(100, 100))
}

test "a closed shape is colored in, and no more, wherever the crayon came from and went on to" (
  lead_in: u8,
  overshoot: u8,
  tail: u8,
) {
  (center, ring) = (vec2(100, 100), arc(21 + overshoot % 40))
  start = center.mix(ring[0], 1 + F32(lead_in) / 200)
  end = center.mix(ring[ring.size - 1], 1 + F32(tail) / 200)
  var world = World(:wide, 0), tails = copy world.drawing.body
  draw(edit world, [start] + ring + [end])

  for tip in [start, end] {
    tails.paint(Dab { at: center, radius: 9 }, Dab { at: tip, radius: 9 })
  }

  for y in 0..200 by 3 {
    for x in 0..200 by 3 {
      out = (middle_of(x, y) - center).length()
      if out < 45 { expect world.drawing.body.has_cell(x, y) }

      // Ends that are near each other are joined.
      if out > 49 and not tails.has_cell(x, y) and (start - end).length() > 40 {
        expect not world.drawing.body.has_cell(x, y)
      }
    }
  }
}

test "a limb that curls across itself keeps its hole" {
  var world = blob()
  draw(edit world, [vec2(130, 100), vec2(260, 100), vec2(260, 50), vec2(210, 50), vec2(210, 160)])
  expect not world.drawing.body.covers(vec2(235, 75))
}

test "nothing is knitted until the body is tapped" {
  var world = blob()
  world.place_collar(vec2(300, 100))
  pass_time(edit world, 5s)
  expect world.outfit is :bare and world.face.radius > 20

  world.place_collar(vec2(100, 100))
  pass_time(edit world, 20s)
  expect world.is_dressed()
}

test "a new limb unravels the cardigan, and a larger one is knitted from the same collar" {
  var world = blob()
  world.place_collar(vec2(90, 90))
  pass_time(edit world, 20s)
  (collar, before) = (world.opening, world.outfit.worn()?.stitches_made() else 0)

  draw(edit world, [vec2(130, 100), vec2(240, 100)])
  pass_time(edit world, 1s)
  expect world.outfit is :bare
  pass_time(edit world, 40s)
  expect world.is_dressed() and world.opening == collar
  expect (world.outfit.worn()?.stitches_made() else 0) > before + 50
}

test "an outline with limbs drawn on it takes a pair of needles for each" {
  var world = blob()
  limbs = each(1, 2, 5, 9)
  for limb in 0..limbs {
    way = direction(0.2 + 6.283 * F32(limb) / F32(limbs))
    draw(edit world, List.filled_by(12, step => vec2(100, 100) + way * F32(40 + 5 * step)))
  }

  world.set_gauge(each(Gauge.all))
  world.place_collar(vec2(100, 100))
  var most = 0
  knit_until(edit world, deadline: 2m, now => {
    most = max(most, now.needles().size)
    now.is_dressed()
  })

  expect most == limbs
}

fn dancer() -> World {
  var world = blob()
  draw(edit world, [vec2(130, 100), vec2(260, 100), vec2(270, 100), vec2(300, 100)])
  world.place_collar(vec2(100, 100))
  pass_time(edit world, 50s)
  world
}

// Whether a stroke from where a place on the creature is seen grows out of that place as a limb.
fn grows_from(take world: World, place: Vec2) -> Bool {
  seen = world.dance().moved(place)
  world.drag_crayon([seen, seen + vec2(0, 5)])
  (world.drawing.stroke[0].at - place).length() < 0.5 and world.drawing.stroke[1].radius > 12
}

test "a stroke from the tip of a dancing limb is a limb too" {
  expect grows_from(dancer(), vec2(304, 100))
}

test "a limb grows from the place that's touched, at any moment of the dance" {
  var world = dancer()
  for _ in 0..20 {
    world.step(0.1)
    for x in 64..=304 by 20 { expect grows_from(world, vec2(F32(x), 103)) }
  }
}

test "undo takes back a stroke, and the collar if it was on that" {
  var world = blob()
  draw(edit world, [vec2(130, 100), vec2(240, 100)])
  world.place_collar(vec2(220, 100))
  pass_time(edit world, 2s)
  world.undo()
  pass_time(edit world, 5s)

  expect world.drawing.body == blob().drawing.body
  expect world.outfit is :bare and world.opening is not :collared(_)
}

test "a ball that's tapped in the basket is knitted with, until it's tapped again" {
  var world = blob()
  world.place_collar(vec2(100, 100))
  pass_time(edit world, 1s)
  chosen = world.basket.on_top[7]
  expect world.tap_ball(chosen.at)
  pass_time(edit world, 1s)
  in_use = world.needles()[0].ball
  expect in_use.yarn == chosen.yarn and in_use.length < chosen.length

  expect world.tap_ball(in_use.at)
  expect world.needles()[0].ball.yarn != chosen.yarn and world.outfit is :wearing(_)
  expect world.basket.returning.map(ball => ball.length) == [in_use.length]
}

test "the ball that was touched is the one that's snipped, even if it has hopped away" {
  var world = blob()
  world.place_collar(vec2(100, 100))
  pass_time(edit world, 1s)
  expect world.tap_ball(world.basket.center)
  hopping = world.needles()[0].ball
  touched = world.ball_under(hopping.at) else panic("there's no ball there")
  world.step(0.1)
  expect world.ball_under(hopping.at) != touched

  expect world.take_ball(touched) and world.needles()[0].ball.id != hopping.id
  expect not world.take_ball(touched)
}

test "unraveling sends a ball back once, with just the yarn that it had left" {
  var world = blob()
  world.place_collar(vec2(100, 100))
  pass_time(edit world, 1s)
  in_use = world.needles()[0].ball
  world.set_gauge(:fine)
  for _ in 0..2 { world.step(0.01) }

  expect in_use.length < world.basket.first_lengths[in_use.id]
  expect world.basket.returning.filter(ball => ball.id == in_use.id).map(ball => ball.length)
    == [in_use.length]
}

test "a creature that's been left out for two days is still knitted for" {
  var world = blob()
  world.place_collar(vec2(100, 100))
  world.step(48 * 3600)
  draw(edit world, [vec2(130, 100), vec2(240, 100)])
  for _ in 0..3 * 144 { world.step(1.0 / 144) }
  expect world.cardigans_begun == 2
}

test "however old a sheet is, its needles wait as long and its dance moves on each frame" (
  hours: u16,
) {
  rate = each(30, 60, 240)
  var world = blob(), frames = 0
  world.step(F32(hours) * 3600)
  world.place_collar(vec2(100, 100))
  draw(edit world, [vec2(130, 100), vec2(150, 100)])
  while world.outfit is :bare {
    before = world.dance().time
    world.step(1 / F32(rate))
    frames += 1
    expect world.dance().time != before and frames <= rate * 3 / 2 + 1
  }

  expect frames >= rate * 3 / 2
}

test "a drag on the cloth leaves the cardigan alone" {
  var world = blob()
  world.place_collar(vec2(100, 100))
  pass_time(edit world, 20s)
  draw(edit world, [vec2(-30, 100), vec2(-60, 140)])
  expect world.is_dressed()
}

test "a creature that fills the whole sheet is dressed in the finest stitches" {
  var world = World(:wide, 0)
  world.set_gauge(:fine)
  draw(edit world, [vec2(0, 0), vec2(360, 0), vec2(360, 240), vec2(0, 240), vec2(0, 0)])
  world.place_collar(vec2(180, 120))
  pass_time(edit world, 200s)

  // The sheet has 86,400 cells, the face takes about 2,100, and a stitch covers 10.3.
  expect world.is_dressed() and 7600 < (world.outfit.worn()?.stitches_made() else 0) < 8400
}

test "whatever a person does, a creature with a collar ends up dressed" (deeds: [Deed; 14]) {
  set_time_limit(120s)
  var world = blob()
  world.place_collar(vec2(100, 100))
  for deed in deeds {
    // No hole is colored in, and a wait is too short to finish the knitting.
    match deed {
      :tap(x, y) => world.place_collar(vec2(F32(x), F32(y)))
      :wait(_) => pass_time(edit world, 2s)
      else => deed.carry_out(edit world)
    }

    world.step(0.1)
    expect adds_up(
      world.basket,
      world.outfit.worn(),
      world.unraveled_yarn + world.history.portions(),
    )
  }

  if world.opening is :collared(_) { dress(edit world, deadline: 10m) }
}
