import ./sketches { Subject }

test "any body is unpacked just as it was" (seed: u32) {
  set_time_limit(120s)
  (body, _) = each(Subject.all).draw(seed)
  packed = PackedBody(body)
  expect packed.is_drawing_of(body.depths.size)
  expect packed.unpack(body.width, body.height) == body
}

test "a blank sheet isn't a drawing, and nor is one with cells missing or to spare" {
  expect not PackedBody(Body(360, 240)).is_drawing_of(360 * 240)

  packed = PackedBody(Subject.scribble.draw(1).0)
  expect not packed.is_drawing_of(110 * 90 + each(-1, 1))
  expect not PackedBody { ..packed, depths: packed.depths[4..] }.is_drawing_of(110 * 90)
}
