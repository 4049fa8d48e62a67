// A sheet comes back as it was left, or is dressed afresh.
import math { tau }
import shading { Vec2, direction, vec2 }
import ../testing/sheets { Deed, dress, egg, pass_time, sheet_with }
import ./leftovers { Leftover }
import ./notation { written_rows }
import ./world { World }

fn egg_after(time: Duration, gauge: Gauge = :chunky) -> World {
  var world = sheet_with([egg()], sheet_number: 3)
  world.set_gauge(gauge)
  world.tap(vec2(180, 120))
  pass_time(edit world, time)
  world
}

fn colors_of(world: World) -> List<Yarn> {
  knitter = world.outfit.worn() else return []
  rows = knitter.knitting.rows + [knitter.knitting.current]
  rows.flat_map(row => row.stitches.map(stitch => knitter.yarns[stitch.ball]))
}

fn yarn_on(balls: [Leftover]) -> List<KeptBall> { balls.map(ball => ball.kept()) }

fn expect_same(back: World, left: World) {
  expect (back.stage, back.gauge, back.drawing.color)
    == (left.stage, left.gauge, left.drawing.color)
  expect back.drawing.body == left.drawing.body and back.is_hand_drawn
  expect back.opening == left.opening
  expect back.basket.first_lengths == left.basket.first_lengths
  expect yarn_on(back.basket.on_top) == yarn_on(left.basket.on_top)
  expect back.keepsake() == left.keepsake()
  if left.outfit is :unraveling(_) {
    expect back.outfit is :bare
    return
  }

  expect back.outfit.worn()?.knitting == left.outfit.worn()?.knitting
    and colors_of(back) == colors_of(left)
  expect back.needles().map(pair => (pair.latest, pair.ball.kept()))
    == left.needles().map(pair => (pair.latest, pair.ball.kept()))
}

test "whatever was done to a sheet, it comes back as it was left" (
  deeds: [Deed; 6],
  is_tall: Bool,
) {
  set_time_limit(120s)
  var world = World(if is_tall { :tall } else { :wide }, 2)
  for step in 0..=20 {
    world.drag_crayon([vec2(100, 100) + direction(tau * F32(step) / 20) * 40])
  }

  world.lift_crayon(:color_in)
  world = World.restored(world.keepsake(), 2)
  world.tap(vec2(100, 100))
  for deed in deeds {
    deed.carry_out(edit world, root: vec2(100, 100))
    pass_time(edit world, 100ms)
    expect_same(World.restored(world.keepsake(), 7), world)
  }
}

test "a dressed creature is dressed at once, with the same written pattern" {
  var world = egg_after(2s)
  expect world.tap_ball(world.basket.center)
  pass_time(edit world, 3s)
  expect world.tap_ball(world.needles()[0].ball.at)
  dress(edit world)
  back = World.restored(world.keepsake(), 7)
  expect_same(back, world)
  expect back.is_dressed() and back.face.warmth == 1
  expect back.outfit.worn().map(written_rows) == world.outfit.worn().map(written_rows)
  expect back.outfit.worn()?.progress() == F32((back.outfit.worn()?.knitting.rows.size else 0) + 1)
}

test "half-done knitting carries on, however often it's put away, and its yarn adds up" {
  var unbroken = egg_after(0s, gauge: :fine), world = copy unbroken
  dress(edit unbroken)
  while not world.is_dressed() {
    pass_time(edit world, 3700ms)
    before = colors_of(world)
    world = World.restored(world.keepsake(), 7)
    pass_time(edit world, 100ms)
    expect colors_of(world).starts_with(before)
  }

  knitter = world.outfit.worn() else panic("nothing was knitted")
  expect knitter.stitches_made() == unbroken.outfit.worn()?.stitches_made()

  var found = List.filled(world.basket.first_lengths.size, 0)
  for stitch in knitter.knitting.rows.flat_map(row => row.stitches) {
    found[knitter.knitting.balls[stitch.ball].id] += stitch.move.yarn()
  }

  basket = world.basket.kept()
  for ball in basket.on_top + basket.buried { found[ball.id] += ball.length }
  for scrap in basket.scraps { found[scrap.id] += scrap.length }
  expect found == basket.first_lengths.map(length => Int(length))
}

type Tampering =
  | ball_held_less
  | ball_picked_up_short
  | yarn_put_back
  | ball_copied
  | stitch_from_another_ball
  | stitch_from_no_ball
  | stitch_dropped
  | stitch_added
  | row_missing
  | needles_doubled
  | needles_on_no_sleeve
  | basket_emptied
  | colors_lost

fn Tampering.apply(self, edit work: Work) {
  edit knitting = work.knitting else panic("nothing was knitted")
  match self {
    :ball_held_less => work.basket.first_lengths[knitting.balls[0].id] -= 60
    :ball_picked_up_short => knitting.balls[0].length = 10
    :yarn_put_back => work.basket.on_top[0].length += 1
    :ball_copied => work.basket.buried.push(work.basket.on_top[0])
    :stitch_from_another_ball => knitting.rows[0][0] = knitting.balls.size - 1
    :stitch_from_no_ball => knitting.rows[0][0] = knitting.balls.size
    :stitch_dropped => _ = knitting.rows[2].pop()
    :stitch_added => knitting.rows[2].push(0)
    :row_missing => knitting.rows.remove(2)
    :needles_doubled => knitting.needles.push(knitting.needles[0])
    :needles_on_no_sleeve => knitting.needles[0].sleeve = 9
    :basket_emptied => work.basket.buried.append(replace(edit work.basket.on_top, []))
    :colors_lost => work.basket.palette.clear()
  }
}

fn expect_dressed_afresh(kept: Keepsake) {
  var back = World.restored(kept, 7)
  expect back.outfit is :bare and back.basket.kept() == World(:wide, 7).basket.kept()
  expect back.keepsake().sketch == kept.sketch
  dress(edit back)
}

test "knitting that breaks a rule is dressed afresh from a new basket" {
  var kept = egg_after(6s).keepsake()
  if edit kept.work is some(work) { each(Tampering.all).apply(edit work) }
  expect_dressed_afresh(kept)
}

test "so is a cardigan that was made for another body, collar or size of stitch" {
  var kept = egg_after(20s).keepsake()
  match each(0..3) {
    0 => kept.sketch.body =
      sheet_with([egg(), [vec2(180, 120), vec2(180, 20)]]).keepsake().sketch.body
    1 => kept.sketch.collar = Dab { at: vec2(130, 120), radius: 20 }
    else => kept.sketch.gauge = :plump
  }

  expect_dressed_afresh(kept)
}

test "a sketch can't be read if it has another sheet's shape, or a collar that no tap would make" {
  sketch = egg_after(0s).keepsake().sketch
  expect sketch.is_readable() and not Sketch { ..sketch, stage: :tall }.is_readable()
  (x, radius) = each((180.0, -1e9), (180.0, F64.nan()), (F64.nan(), 20.0), (1e9, 20.0))
  expect not Sketch {
    ..sketch,
    collar: Dab { at: vec2(F32(x), 120), radius: F32(radius) },
  }.is_readable()
}
