test "the knitting and the body under it move together" (x: u8, y: u8, tenths: u8) {
  dance = Dance { center: vec2(100, 60), time: F32(tenths) / 10, reach: 6 }
  place = vec2(F32(x), F32(y))
  expect (dance.source_of(dance.moved(place)) - place).length() < 0.1
}
