import shading { direction, vec2 }

fn hook() -> Line {
  Line([vec2(0, 0), vec2(40, 0), vec2(40, 8), vec2(40, 8), vec2(8, 8)])
}

test "places are measured along the line" {
  expect hook().length() == 80
  expect hook().point_at(44) == vec2(40, 4) and hook().heading_at(44) == vec2(0, 1)
  expect hook().point_at(-1) == vec2(0, 0) and hook().point_at(99) == vec2(8, 8)
}

test "the nearest point is found on a line that goes away and comes back" {
  expect hook().nearest(vec2(16, 6), 7) == Nearest { at: vec2(16, 8), along: 72, gap: 2 }
  expect hook().nearest(vec2(16, 20), 7) is none
}

test "the nearest point is the one that a walk along the whole line finds" (
  turns: [i8; 40],
  x: i8,
  y: i8,
) {
  var points: List<Vec2> = [vec2(0, 0)], heading: F32 = 0
  for step, turn in turns {
    heading += F32(turn) / 100
    points.push(points[step] + direction(heading))
  }

  line = Line(points)
  for point in points {
    place = point + vec2(F32(x), F32(y)) / 16
    var least: F32 = 5
    for step in 0..=800 {
      least = min(least, (line.point_at(F32(step) / 20) - place).length())
    }

    expect ((line.nearest(place, 5)?.gap else 5) - least).abs() < 0.03
  }
}
