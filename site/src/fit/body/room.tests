test "the roomiest place is the middle of the largest lump within reach" {
  var body = Body(120, 60)
  expect body.roomiest_near(vec2(0, 0), 500) is none
  body.paint_stroke([dab(20, 30, 10)])
  body.paint_stroke([dab(80, 30, 20)])

  largest = body.roomiest_near(vec2(0, 0), 500) else panic("no room")
  expect (largest.at - vec2(80, 30)).length() < 2 and 19 < largest.radius < 22
  nearby = body.roomiest_near(vec2(15, 30), 10) else panic("no room")
  expect (nearby.at - vec2(20, 30)).length() < 2
}
