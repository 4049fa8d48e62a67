// Turning the work finishes off whatever no stitch took. These check that it only happens where the
// fabric has to stop, since anywhere else it would be a dropped stitch.
import shading { Vec2, vec2 }
import ./body { Body, Dab, cell_of, middle_of }
import ./courses
import ./gauge { Gauge }
import ./pattern { Pattern, Planned }
import ./sketches { Subject }
import ./survey { Survey, has_hole }

type Ending = edge | cuff | seam | dropped

// Why each loop that no stitch holds was left.
fn endings(body: Body, collar: Dab, gauge: Gauge) -> List<Ending> {
  (pattern, survey) = (Pattern(body, collar, gauge), Survey(body, collar, gauge))
  var found = List<Ending>()
  for number, row in pattern.rows {
    for index, made in row {
      if pattern.row(number + 1).any(stitch => stitch.move.holds(index)) { continue }
      found.push(ending_of(made, number, body, survey, gauge))
    }
  }

  found
}

fn ending_of(made: Planned, row: Int, body: Body, survey: Survey, gauge: Gauge) -> Ending {
  // This is where the loop's column would be, a little past the next row.
  ahead = made.at + made.across.perpendicular().normalize_or_zero() * (1.2 * gauge.row_height())
  if not body.covers(ahead) or is_near_edge(body, made.at, gauge.stitch_width) { return :edge }

  // Ten cells of a limb poke out of its cuff, give or take the rows' spacing.
  rows_left = survey.flood(ahead, row + 1, row + 8).last_row - F32(row)
  if made.is_purl and rows_left < 2 + 10 / gauge.row_height() { return :cuff }

  // The knitting has got there by another way round, or has closed in on it from all sides.
  if survey.row_at(ahead) < F32(row) + 1.05 or rows_left < 2 { :seam } else { :dropped }
}

fn is_near_edge(body: Body, place: Vec2, reach: F32) -> Bool {
  for y in cell_of(place.y - reach)..=cell_of(place.y + reach) {
    for x in cell_of(place.x - reach)..=cell_of(place.x + reach) {
      if not body.has_cell(x, y) and (middle_of(x, y) - place).length() < reach { return true }
    }
  }

  false
}

test "a loop is only finished off at an edge, a cuff, or the seam behind a hole" (
  seed: u32,
  gauge: Gauge,
) {
  set_time_limit(120s)
  (body, collar) = each(Subject.all).draw(seed)
  found = endings(body, collar, gauge)
  expect not found.has(:dropped)
  expect not found.has(:seam) or has_hole(body)
}

test "a cuff is only put on a limb that meets no other" (seed: u32, gauge: Gauge) {
  set_time_limit(120s)
  (body, collar) = each(Subject.all).draw(seed)
  survey = Survey(body, collar, gauge)
  for number, row in courses.lay_out(body, collar, gauge) {
    if number < 2 or not row.any(course => course.is_edging) { continue }
    limbs = row.map(course => survey.flood(course.line.middle(), number, number + 8))
    for index, course in row {
      if course.is_edging { expect limbs.count(limb => limbs[index].meets(limb)) == 1 }
    }
  }
}

test "the two sides of a thin hoop meet, and neither has a cuff" {
  var body = Body(100, 100)
  (bottom, gauge) = (F32(each(70..76)), each(Gauge.all))
  corners = [vec2(15, 15), vec2(85, 15), vec2(85, bottom), vec2(15, bottom), vec2(15, 15)]
  body.paint_stroke(corners.map(at => Dab { at, radius: 6.5 }))

  rows = Pattern(body, Dab { at: vec2(50, 15), radius: 13 }, gauge).rows
  stitches = rows[2..].flat_map(row => row)
  expect stitches.count(stitch => stitch.is_purl) == 0
  for x in 15..85 {
    expect stitches.any(stitch => (stitch.at - vec2(F32(x), bottom)).length() < gauge.stitch_width)
  }
}

test "a limb that meets another head-on leaves no bare band between them" {
  (seed, gauge) = each((1620, Gauge.fine), (709, :plump), (2750, :chunky))
  (body, collar) = Subject.sketch.draw(u32(seed))
  expect not endings(body, collar, gauge).has(:dropped)
}
