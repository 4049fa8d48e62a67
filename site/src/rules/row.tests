test "a row counts its increases, its merges and the loops that it finishes off" {
  var row = Row(5)
  row.add(Stitch { move: :knit(0), ball: 0 })
  row.add(Stitch { move: :increase, ball: 0 })
  row.add(Stitch { move: :merge(1, 2), ball: 0 })
  row.close()

  expect (row.stitches.size, row.increases(), row.decreases()) == (3, 1, 3)
  expect row.below == [:held(0), :held(2), :held(2), :finished_off, :finished_off]
}

test "a loop can't be taken twice, merged with itself or made up" {
  var row = Row(3)
  row.add(Stitch { move: :knit(0), ball: 0 })

  expect row.allows(:merge(2, 1))
  expect not row.allows(each(Move.knit(0), :merge(0, 1), :merge(1, 1), :knit(3), :knit(-1)))
}
