test "a swatch widens, narrows and is cast off" {
  var knitting = Knitting()
  ball = knitting.add_ball(0, 100)
  for _ in 0..2 { knitting.work(Stitch { move: :increase, ball }) }
  knitting.turn()
  knitting.work(Stitch { move: :knit(0), ball })
  knitting.work(Stitch { move: :increase, ball })
  knitting.work(Stitch { move: :knit(1), ball })
  knitting.turn()
  knitting.work(Stitch { move: :merge(0, 1), ball })
  knitting.turn()
  expect not knitting.is_cast_off()
  knitting.turn()

  expect knitting.is_cast_off()
  expect knitting.rows.map(row => row.stitches.size) == [2, 3, 1, 0]
  expect knitting.rows.map(row => row.increases()) == [2, 1, 0, 0]
  expect knitting.rows.map(row => row.decreases()) == [0, 0, 2, 1]
  expect knitting.balls[ball].left == 72
}

test "a ball gives its last centimeter, and then no more" {
  var knitting = Knitting()
  stitch = Stitch { move: :increase, ball: knitting.add_ball(0, 10) }
  for _ in 0..2 { knitting.work(stitch) }

  expect knitting.work(stitch) fails Refusal.too_little_yarn
  expect knitting.work(Stitch { ..stitch, ball: 1 }) fails Refusal.no_such_ball
}
