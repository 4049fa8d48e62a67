test "an outline is colored in, and its bay is left bare" {
  var body = Body(100, 100)
  body.fill_closed_stroke([
    dab(10, 10, 2), dab(50, 50, 2), dab(90, 10, 2), dab(90, 90, 2), dab(10, 90, 2),
  ])

  expect body.covers(vec2(50, 70)) and not body.covers(vec2(50, 30))
  expect body.connects(vec2(15, 70), vec2(85, 70))
  expect not body.connects(vec2(15, 30), vec2(85, 30))
}

test "an outline that crosses itself is colored in, whichever way each part goes round" {
  var star = Body(100, 100), bow_tie = Body(100, 100)
  star.fill_closed_stroke([
    dab(50, 5, 2), dab(78, 90, 2), dab(5, 38, 2), dab(95, 38, 2), dab(22, 90, 2),
  ])
  expect star.covers(vec2(50, 52)) and star.covers(vec2(50, 20)) and not star.covers(vec2(50, 85))

  bow_tie.fill_closed_stroke([dab(10, 10, 2), dab(90, 90, 2), dab(90, 10, 2), dab(10, 90, 2)])
  expect bow_tie.covers(vec2(20, 40)) and bow_tie.covers(vec2(80, 40))
  expect not bow_tie.covers(vec2(50, 20))
}

test "a loop is colored in, and no more, even if it closes far off the sheet" {
  far = each(F32(-30), -1400, -5000)
  var body = Body(100, 100)
  hairpin = [dab(90, 5, 8), dab(far, 5, 8), dab(far, 50, 8), dab(70, 50, 8), dab(70, 5, 8)]
  body.paint_stroke(hairpin)
  body.fill_loops_in_stroke(hairpin)
  expect body.covers(vec2(30, 28))
  expect not body.covers(vec2(30, 62)) and not body.covers(vec2(90, 30))
}

test "a loop that's a million cells across is colored in too" {
  var body = Body(100, 100)
  body.fill_loops_in_stroke([
    dab(-500_000, -9000, 8), dab(500_000, -9000, 8), dab(0, 900_000, 8), dab(-500_000, -9000, 8),
  ])
  expect body.covers(vec2(50, 50))
}
