import shading { vec2 }
import ../play/creatures { Creature, Species }
import ../rules/knitting { Knitting }
import ../rules/row { Stitch }
import ./body { middle_of }
import ./scribbles { corners_on }
import ./sketches { Subject }

test "any body's pattern can be knitted, and lies on it" (seed: u32, gauge: Gauge) {
  set_time_limit(120s)
  (body, collar) = each(Subject.all).draw(seed)
  var knitting = Knitting()
  ball = knitting.add_ball(0, 1_000_000)
  for row in Pattern(body, collar, gauge).rows {
    for stitch in row {
      knitting.work(Stitch { move: stitch.move, ball })
      expect corners_on(body, stitch.at, 0.01) > 0
      expect stitch.rise.length() < 2.5 * gauge.stitch_width
    }

    knitting.turn()
  }
}

fn has_no_bare_band(subject: Subject, seed: u32, gauge: Gauge) -> Bool {
  (body, collar) = subject.draw(seed)
  rows = Pattern(body, collar, gauge).rows
  reach = 3 * gauge.stitch_width
  for number in 1..rows.size {
    for stitch in rows[number] {
      if rows[number - 1].all(below => (below.at - stitch.at).length() > reach) { return false }
    }
  }

  true
}

test "no stitch is made out of reach of the row before" (seed: u32, gauge: Gauge) {
  set_time_limit(120s)
  expect has_no_bare_band(each(Subject.all), seed, gauge)
}

test "a limb that goes on through a crooked neck isn't cut short by a cuff" {
  expect has_no_bare_band(:scribble, 633, :fine) and has_no_bare_band(:scribble, 2761, :plump)
}

test "nor is one that runs back into the body" {
  expect has_no_bare_band(:scribble, 4605, :fine) and has_no_bare_band(:scribble, 8836, :plump)
}

// Whether every course holds a loop of the row before, so that all of them hang from the collar.
fn hangs_together(subject: Subject, seed: u32, gauge: Gauge) -> Bool {
  (body, collar) = subject.draw(seed)
  (cuts, rows) = (courses.lay_out(body, collar, gauge), Pattern(body, collar, gauge).rows)
  for number in 1..rows.size {
    holding = rows[number].filter(stitch => stitch.move != :increase)
    for course in cuts[number] {
      if holding.all(stitch => course.line.nearest(stitch.at, 0.01) is none) { return false }
    }
  }

  true
}

test "no part of a cardigan is cast on in mid-air" (seed: u32, gauge: Gauge) {
  set_time_limit(120s)
  expect hangs_together(each(Subject.all), seed, gauge)
}

test "the knitting goes on through a narrow neck, and isn't bound off and begun again" {
  (body, collar) = Subject.sketch.draw(1232)
  past_neck = Pattern(body, collar, :chunky).rows[14]
  expect past_neck.map(stitch => stitch.move) == [:knit(0)]
}

test "a neck that's one stitch wide is widened if it has to divide" {
  expect hangs_together(:sketch, 227, :chunky)
}

test "a course ends only at the body's edge, or at the front opening" (seed: u32, gauge: Gauge) {
  set_time_limit(120s)
  (body, collar) = each(Subject.all).draw(seed)
  for row in courses.lay_out(body, collar, gauge) {
    for course in row {
      (start, end) = (course.line.point_at(0), course.line.point_at(course.line.length()))
      if (start - end).length() < 0.001 { continue }
      expect corners_on(body, start, 0.01) < 4 and corners_on(body, end, 0.01) < 4
    }
  }
}

test "a flat disc gains as many stitches as its circumference does, and loses none" {
  var body = Body(140, 140)
  body.paint_stroke([Dab { at: vec2(70, 70), radius: 60 }])
  rows = Pattern(body, Dab { at: vec2(70, 70), radius: 15 }, :plump).rows

  expect rows.size == 12
  for number, row in rows {
    circumference = 6.283 * (15 + 3.75 * (F32(number) + 0.5))
    expect 4.6 < circumference / F32(row.size) < 5.6
    if number > 0 {
      expect row.count(stitch => stitch.move is :knit(_)) == rows[number - 1].size
    }
  }
}

test "a tapering limb is narrowed by merging stitches" {
  var body = Body(200, 80)
  body.paint(Dab { at: vec2(0, 40), radius: 30 }, Dab { at: vec2(190, 40), radius: 6 })
  rows = Pattern(body, Dab { at: vec2(1, 40), radius: 50 }, :plump).rows

  expect (rows[0].size, rows[rows.size - 1].size) == (10, 3)

  // The rows are arcs, so their columns fan out, and the middle may need a stitch as the sides lose
  // one.
  merges = rows[1..].sum(row => row.count(stitch => stitch.move is :merge(_, _)))
  expect merges - rows[1..].sum(row => row.count(stitch => stitch.move is :increase)) == 7
}

test "each creature is covered, apart from its face and what pokes out of its cuffs" {
  var body = Body(360, 240)
  creature = Creature(each(Species.all), 1, body.extent())
  creature.paint_on(edit body)
  stitches =
    Pattern(body, Dab { at: creature.collar(), radius: 14 }, :plump).rows.flat_map(row => row)
  cuffs =
    stitches.filter(stitch => stitch.is_purl and (stitch.at - creature.collar()).length() > 22)

  for y in 0..240 by 3 {
    for x in 0..360 by 3 {
      at = middle_of(x, y)
      if not body.covers(at) or (at - creature.collar()).length() < 14 { continue }
      expect stitches.any(stitch => (stitch.at - at).length() < 6)
        or cuffs.any(stitch => (stitch.at - at).length() < 17)
    }
  }
}

test "a loop is only left to be finished off at a cuff or at the body's edge" {
  var body = Body(360, 240)
  creature = Creature(each(Species.octopus, :giraffe, :starfish), 1, body.extent())
  creature.paint_on(edit body)
  rows = Pattern(body, Dab { at: creature.collar(), radius: 14 }, :plump).rows

  for number in 1..rows.size {
    for index, below in rows[number - 1] {
      is_held = rows[number].any(stitch => stitch.move.holds(index))
      is_in_cuff = below.is_purl and number > 2
      expect is_held or is_in_cuff or body.share_covered(below.at, 5) < 1
    }
  }
}
