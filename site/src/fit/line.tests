import shading { vec2 }

fn hook() -> Line {
  Line([vec2(0, 0), vec2(40, 0), vec2(40, 8), vec2(40, 8), vec2(8, 8)])
}

test "places are measured along the line" {
  expect hook().length() == 80
  expect hook().point_at(44) == vec2(40, 4) and hook().heading_at(44) == vec2(0, 1)
  expect hook().point_at(-1) == vec2(0, 0) and hook().point_at(99) == vec2(8, 8)
}

test "the nearest point is found on a line that goes away and comes back" {
  expect hook().nearest(vec2(16, 6), 7) == Nearest { at: vec2(16, 8), along: 72, gap: 2 }
  expect hook().nearest(vec2(16, 20), 7) is none
}
