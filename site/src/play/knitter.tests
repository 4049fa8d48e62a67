import ../fit/body { Dab }
import ../fit/gauge { Gauge }
import ../fit/scribbles { scribble }
import ../testing/cardigans { knitted, watch_knitting }
import ./creatures { Creature }

fn octopus() -> (Body, Dab) {
  var body = Body(360, 240)
  creature = Creature(:octopus, 1, body.extent())
  creature.paint_on(edit body)
  (body, Dab { at: creature.collar(), radius: 24 })
}

test "any scribble is knitted as planned, and cast off" (seed: u32, gauge: Gauge) {
  (body, collar) = scribble(seed)
  knitter = watch_knitting(body, collar, gauge, now => {
    // The ball that's seen is the ball that's counted.
    for _, pair in now.needles {
      expect pair.ball.length == now.knitting.balls[pair.ball_number].left
      expect pair.ball.yarn == now.yarns[pair.ball_number]
    }
  })

  expect knitter.knitting.is_cast_off() and knitter.needles.size == 0
  for number, row in knitter.pattern.rows {
    expect knitter.knitting.rows[number].stitches.map(stitch => stitch.move)
      == row.map(stitch => stitch.move)
  }
}

test "an octopus takes eight pairs of needles, whose balls keep off it" {
  (body, collar) = octopus()
  var most = 0
  watch_knitting(body, collar, each(Gauge.all), now => {
    most = max(most, now.needles.size)
    expect now.balls().all(ball => ball.goal.x > 0 and not body.covers(ball.goal))
  })

  expect most == 8
}

test "a ball is replaced in the middle of a row, but only once it has run out" {
  (body, collar) = octopus()
  knitting = knitted(body, collar, :plump, frame: 100ms).knitting
  var changes = 0
  for row in knitting.rows[..8] {
    for index in 1..row.stitches.size {
      (before, stitch) = (row.stitches[index - 1], row.stitches[index])
      if stitch.ball == before.ball { continue }
      changes += 1
      expect knitting.balls[before.ball].left < stitch.move.yarn()
    }
  }

  expect changes >= 2
}
