test "a stroke tapers from one dab to the next" {
  var body = Body(100, 60)
  expect body.is_empty()
  body.paint(dab(20, 30, 12), dab(80, 30, 4))

  expect body.covers(vec2(20, 40)) and body.covers(vec2(80, 32))
  expect not body.covers(vec2(20, 43)) and not body.covers(vec2(80, 36))
}

test "a stroke may run off the sheet" {
  var body = Body(40, 40)
  body.paint_stroke([dab(-500, 20, 5), dab(500, 20, 5), dab(900, 900, 5)])

  expect body.covers(vec2(0, 20)) and body.covers(vec2(39, 20))
  expect not body.covers(vec2(-1, 20)) and not body.covers(vec2(40, 20))
}
