// Work divides only where the body does. These set the sleeves beside a survey of the body.
import ./courses { Course, lay_out }
import ./gauge { Gauge }
import ./pattern { Pattern, Planned }
import ./sketches { Subject }
import ./survey { Region, Survey, has_hole }

// The body between a course and the row before.
fn behind(survey: Survey, course: Course, row: Int) -> Region {
  survey.flood(course.line.middle(), row - 1, row)
}

// The next few rows' worth of the body that a course leads to.
fn beyond(survey: Survey, course: Course, row: Int) -> Region {
  survey.flood(course.line.middle(), row, row + 9)
}

// How many more rows would fit, leaving ten cells bare at the tip. A cuff needs two, so anything
// shorter is a mere bump.
fn room_for_rows(survey: Survey, course: Course, row: Int, gauge: Gauge) -> F32 {
  beyond(survey, course, row).last_row - F32(row) - 10 / gauge.row_height()
}

test "a new sleeve begins only where the body forks into two limbs" (seed: u32, gauge: Gauge) {
  set_time_limit(120s)
  (body, collar) = each(Subject.all).draw(seed)
  (rows, survey) = (lay_out(body, collar, gauge), Survey(body, collar, gauge))
  var begun = Set<Int>()
  for number, row in rows {
    for course in row {
      is_new = not begun.has(course.sleeve)
      begun.add(course.sleeve)
      if number == 0 or not is_new { continue }

      fork = behind(survey, course, number)
      others = row.filter(
        other => other.sleeve != course.sleeve and behind(survey, other, number).meets(fork)
      )
      expect room_for_rows(survey, course, number, gauge) >= 2
      expect others.count(other => room_for_rows(survey, other, number, gauge) >= 2) > 0

      // They can only meet again by going round a hole.
      limb = beyond(survey, course, number)
      expect others.count(other => beyond(survey, other, number).meets(limb)) == 0 or has_hole(body)
    }
  }
}

test "a sleeve carries on from its own last row, and never jumps to another limb" (
  seed: u32,
  gauge: Gauge,
) {
  set_time_limit(120s)
  (body, collar) = each(Subject.all).draw(seed)
  (rows, survey) = (lay_out(body, collar, gauge), Survey(body, collar, gauge))
  var begun = Set<Int>()
  for number in 1..rows.size {
    for before in rows[number - 1] { begun.add(before.sleeve) }
    for course in rows[number].filter(next => begun.has(next.sleeve)) {
      strip = behind(survey, course, number)
      own = rows[number - 1].filter(before => before.sleeve == course.sleeve)
      expect own.count(
        before => survey.flood(before.line.middle(), number - 1, number).meets(strip)
      ) > 0
    }
  }
}

test "on a body with no holes, two limbs never share a sleeve" (seed: u32, gauge: Gauge) {
  set_time_limit(120s)
  (body, collar) = each(Subject.all).draw(seed)
  if has_hole(body) { return }
  survey = Survey(body, collar, gauge)
  for number, row in lay_out(body, collar, gauge) {
    sharing = row.filter(course => row.count(other => other.sleeve == course.sleeve) > 1)
    limbs = sharing.filter(course => room_for_rows(survey, course, number, gauge) > 3)
    expect Set.of(limbs.map(course => course.sleeve)).size == limbs.size
  }
}

test "each stitch is given to the sleeve that it lies on" (seed: u32, gauge: Gauge) {
  set_time_limit(120s)
  (body, collar) = each(Subject.all).draw(seed)
  cuts = lay_out(body, collar, gauge)
  for number, row in Pattern(body, collar, gauge).rows {
    for stitch in row {
      under = cuts[number].filter(course => course.line.nearest(stitch.at, 0.01) is not none)
      expect under.map(course => course.sleeve).has(stitch.sleeve)
    }
  }
}

test "a stitch never holds a loop of another limb" (seed: u32, gauge: Gauge) {
  set_time_limit(120s)
  (body, collar) = each(Subject.all).draw(seed)
  (cuts, survey) = (lay_out(body, collar, gauge), Survey(body, collar, gauge))
  rows = Pattern(body, collar, gauge).rows
  for number in 1..rows.size {
    var joins = Set<(Int, Int)>()
    for index, held in rows[number - 1] {
      holder = rows[number].first_where(stitch => stitch.move.holds(index)) else continue
      joins.add((course_under(held, cuts[number - 1]), course_under(holder, cuts[number])))
    }

    for (from, to) in joins {
      ahead = survey.flood(cuts[number - 1][from].line.middle(), number - 1, number)
      expect ahead.meets(behind(survey, cuts[number][to], number))
    }
  }
}

fn course_under(stitch: Planned, row: [Course]) -> Int {
  row.find_where(course => course.line.nearest(stitch.at, 0.01) is not none)
    else panic("a stitch is on no course")
}
