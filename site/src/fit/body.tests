fn dab(x: F32, y: F32, radius: F32) -> Dab { Dab { at: vec2(x, y), radius } }

test "a stroke tapers from one dab to the next" {
  var body = Body(100, 60)
  expect body.is_empty()
  body.paint(dab(20, 30, 12), dab(80, 30, 4))

  expect body.covers(vec2(20, 40)) and body.covers(vec2(80, 32))
  expect not body.covers(vec2(20, 43)) and not body.covers(vec2(80, 36))
}

test "a stroke may run off the sheet" {
  var body = Body(40, 40)
  body.paint_stroke([dab(-500, 20, 5), dab(500, 20, 5), dab(900, 900, 5)])

  expect body.covers(vec2(0, 20)) and body.covers(vec2(39, 20))
  expect not body.covers(vec2(-1, 20)) and not body.covers(vec2(40, 20))
}

test "an outline is colored in, and its bay is left bare" {
  var body = Body(100, 100)
  body.fill([dab(10, 10, 2), dab(50, 50, 2), dab(90, 10, 2), dab(90, 90, 2), dab(10, 90, 2)])

  expect body.covers(vec2(50, 70)) and not body.covers(vec2(50, 30))
  expect body.connects(vec2(15, 70), vec2(85, 70))
  expect not body.connects(vec2(15, 30), vec2(85, 30))
}

test "an outline that crosses itself is colored in, whichever way each part goes round" {
  var star = Body(100, 100), bow_tie = Body(100, 100)
  star.fill([dab(50, 5, 2), dab(78, 90, 2), dab(5, 38, 2), dab(95, 38, 2), dab(22, 90, 2)])
  expect star.covers(vec2(50, 52)) and star.covers(vec2(50, 20)) and not star.covers(vec2(50, 85))

  bow_tie.fill([dab(10, 10, 2), dab(90, 90, 2), dab(90, 10, 2), dab(10, 90, 2)])
  expect bow_tie.covers(vec2(20, 40)) and bow_tie.covers(vec2(80, 40))
  expect not bow_tie.covers(vec2(50, 20))
}

test "a loop is colored in, and no more, even if it closes far off the sheet" {
  far = each(F32(-30), -1400, -5000)
  var body = Body(100, 100)
  hairpin = [dab(90, 5, 8), dab(far, 5, 8), dab(far, 50, 8), dab(70, 50, 8), dab(70, 5, 8)]
  body.paint_stroke(hairpin)
  body.fill_loops(hairpin)
  expect body.covers(vec2(30, 28))
  expect not body.covers(vec2(30, 62)) and not body.covers(vec2(90, 30))
}

test "a loop that's a million cells across is colored in too" {
  var body = Body(100, 100)
  body.fill_loops([
    dab(-500_000, -9000, 8), dab(500_000, -9000, 8), dab(0, 900_000, 8), dab(-500_000, -9000, 8),
  ])
  expect body.covers(vec2(50, 50))
}

test "the roomiest place is the middle of the largest lump within reach" {
  var body = Body(120, 60)
  expect body.roomiest_near(vec2(0, 0), 500) is none
  body.paint_stroke([dab(20, 30, 10)])
  body.paint_stroke([dab(80, 30, 20)])

  largest = body.roomiest_near(vec2(0, 0), 500) else panic("no room")
  expect (largest.at - vec2(80, 30)).length() < 2 and 19 < largest.radius < 22
  nearby = body.roomiest_near(vec2(15, 30), 10) else panic("no room")
  expect (nearby.at - vec2(20, 30)).length() < 2
}
