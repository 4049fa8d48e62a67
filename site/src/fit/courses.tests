import math { tau }
import shading { direction, vec2 }

const middle = vec2(100, 100)

fn star(arms: Int) -> Body {
  var body = Body(200, 200)
  body.paint_stroke([Dab { at: middle, radius: 36 }])
  for arm in 0..arms {
    tip = middle + direction(0.3 + tau * F32(arm) / F32(arms)) * 88
    body.paint(Dab { at: middle, radius: 7 }, Dab { at: tip, radius: 7 })
  }

  body
}

fn sleeves_in(rows: [List<Course>]) -> Int {
  Set.of(rows.flat_map(row => row.map(course => course.sleeve))).size
}

test "there's one sleeve for each limb, which ends in a cuff short of the tip" {
  arms = each(1, 2, 3, 8, 13)
  rows = lay_out(star(arms), Dab { at: middle, radius: 12 }, each(Gauge.all))
  expect sleeves_in(rows) == arms

  for sleeve in 0..arms {
    courses = rows.flat_map(row => row.filter(course => course.sleeve == sleeve))
    expect courses[courses.size - 3..].map(course => course.is_edging) == [false, true, true]
    expect 76 < (courses[courses.size - 1].line.points[0] - middle).length() < 86
  }
}

test "a round body has no sleeves to divide into, wherever its collar is" {
  collar = Dab { at: middle + direction(each(0, 1, 2, 4)) * each(F32(0), 15, 33), radius: 12 }
  expect sleeves_in(lay_out(star(0), collar, each(Gauge.all))) == 1
}

test "the work divides at a hole, and closes up behind it" {
  var body = Body(200, 200)
  body.paint_stroke(List.filled_by(41, k => Dab {
    at: middle + direction(tau * F32(k) / 40) * 30,
    radius: 10,
  }))

  body.paint(Dab { at: vec2(100, 20), radius: 10 }, Dab { at: vec2(100, 70), radius: 10 })
  body.paint(Dab { at: vec2(100, 130), radius: 10 }, Dab { at: vec2(100, 185), radius: 10 })

  var counts = List<Int>()
  for row in lay_out(body, Dab { at: vec2(100, 20), radius: 12 }, :plump) {
    if counts.last() != row.size { counts.push(row.size) }
  }

  expect counts == [1, 2, 1]
}
