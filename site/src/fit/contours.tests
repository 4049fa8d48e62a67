import shading { vec2 }
import ./body { Dab }

fn fork() -> Body {
  var body = Body(100, 100)
  for tip in [vec2(50, 10), vec2(20, 90), vec2(80, 90)] {
    body.paint(Dab { at: vec2(50, 50), radius: 6 }, Dab { at: tip, radius: 6 })
  }

  body
}

test "on a round body the rows are circles, which open at the bottom and face outward" {
  collar = vec2(50, 50)
  var body = Body(100, 100)
  body.paint_stroke([Dab { at: collar, radius: 42 }])
  rows = trace_rows(body, collar, 10, 5)

  expect rows.map(lines => lines.size) == [1, 1, 1, 1, 1, 1, 1]
  for row, lines in rows {
    (line, radius) = (lines[0].line, 10 + 5 * F32(row))
    expect line.points.all(point => ((point - collar).length() - radius).abs() < 0.5)
    expect (line.points[0] - collar - vec2(0, radius)).length() < 1
    expect line.heading_at(20).perpendicular().dot(line.point_at(20) - collar) > 0.95 * radius
  }
}

test "rows divide once, where a body forks" {
  counts = trace_rows(fork(), vec2(50, 10), 8, 8).map(lines => lines.size)
  expect counts == [1, 1, 1, 1, 1, 1, 2, 2, 2, 2, 2]
}
