import shading { vec2 }

fn lump_and_twig() -> Body {
  var body = Body(120, 100)
  body.paint_stroke([Dab { at: vec2(40, 50), radius: 30 }])
  body.paint(Dab { at: vec2(73, 0), radius: 2 }, Dab { at: vec2(73, 99), radius: 2 })
  body
}

test "a tap that just misses finds the body, and one that's well off it doesn't" {
  opening = opening_near(lump_and_twig(), vec2(40, 18)) else panic("missed")
  expect lump_and_twig().covers(opening.at)
  expect opening_near(lump_and_twig(), vec2(40, 8)) is none
}

test "a collar stays on the limb that was tapped, even beside a roomier one" {
  expect opening_near(lump_and_twig(), vec2(72, 50))?.at == vec2(72, 50)
}
