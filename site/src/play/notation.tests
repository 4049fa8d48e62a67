import shading { Vec2 }
import ../rules/row { Stitch }

test "a row is written sleeve by sleeve" {
  var row = Row(8), planned = List<Planned>()
  zero = Vec2.zero()
  for (sleeve, move) in [
    (1, Move.knit(0)), (0, :merge(1, 2)), (1, :knit(3)), (1, :increase), (1, :knit(4)),
  ] {
    row.add(Stitch { move, ball: 0 })
    planned.push(Planned { move, at: zero, across: zero, rise: zero, sleeve, is_purl: false })
  }

  row.close()
  expect directions_for(row, planned) == "k2tog · k2, m1, k1 · bind off 3"
  expect arithmetic(row) == "8 + 1 − 4 = 5 stitches"
}
