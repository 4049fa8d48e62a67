import ./body { Dab }

fn body_of(strokes: [List<(F32, F32)>], radius: F32) -> Body {
  var body = Body(120, 120)
  for stroke in strokes {
    body.paint_stroke(stroke.map(((x, y)) => Dab { at: vec2(x, y), radius }))
  }

  body
}

fn Distances.at(self, x: Int, y: Int) -> F32 { @values[y * @columns + x] }

test "on a round body, distances are those of a ruler" {
  collar = vec2(50.3, 55.8)
  distances = Distances(body_of([[(60, 60)]], 50), collar)

  expect distances.values.count(value => value != unreached) > 7800
  for corner, value in distances.values {
    if value == unreached { continue }
    expect (value - (distances.place_of(corner) - collar).length()).abs() < 0.7
  }
}

test "the way from one prong of a horseshoe to the other goes round the bend" {
  horseshoe = body_of([[(30, 10), (30, 100), (50, 100), (50, 10)]], 5)
  expect 179 < Distances(horseshoe, vec2(30, 10)).at(50, 10) < 185
}

test "the wave doesn't jump a gap that's one cell wide" {
  distances = Distances(body_of([[(30, 10), (30, 100)], [(41, 10), (41, 100)]], 5), vec2(33, 50))
  expect distances.at(35, 90) < 42
  expect distances.at(36, 50) == unreached
}

test "a collar that's off the body reaches nothing" {
  expect Distances(body_of([[(60, 60)]], 9), vec2(-5, 5)).values.all(value => value == unreached)
}
