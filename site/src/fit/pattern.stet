// The whole cardigan, worked out stitch by stitch before any yarn is used.
import shading { Vec2 }
import ../rules/row { Move }
import ./body { Body, Dab }
import ./courses { Course }
import ./gauge { Gauge }
import ./line { Nearest, nearest_on_body }
import ./shaping { Slot, holders }

// A stitch that's still to be knitted. `across` reaches from its middle to its side, and `rise`
// from the loop below it to its middle. `when` is how far through the row it comes, from 0 to 1.
// `strip` is the one that lies ahead of it.
pub data Planned {
  move: Move,
  at: Vec2,
  across: Vec2,
  rise: Vec2,
  sleeve: Int,
  strip: Int,
  is_purl: Bool,
  when: F32 = 0,
}

// Each row's stitches are in the order that they're knitted.
pub type Pattern {
  pub readonly collar: Dab,
  pub readonly gauge: Gauge,
  pub readonly rows: List<List<Planned>>,
}

spec fn times_taken(row: [Planned], loop_number: Int) -> Int {
  row.sum(stitch => stitch.move.times_through(loop_number))
}

// Whether there's such a loop, with a course of the next row just ahead of it.
spec fn goes_on(body: Body, below: [Planned], number: Int, cut: [Course], gauge: Gauge) -> Bool {
  0 <= number < below.size
    and nearest_on_body(
      body,
      cut.map(course => course.line),
      below[number].at,
      gauge.row_height() * 1.25,
    ) is not none
}

// Whether there's such a loop, with only a strip of the body between it and a course.
spec fn borders(below: [Planned], number: Int, cut: [Course]) -> Bool {
  0 <= number < below.size and any course in cut { course.behind == below[number].strip }
}

// A row takes each loop that the fabric goes on from, just once. It may take one that it borders,
// and asks for no other.
spec fn may_take(
  times: Int,
  body: Body,
  below: [Planned],
  number: Int,
  cut: [Course],
  gauge: Gauge,
) -> Bool {
  if goes_on(body, below, number, cut, gauge) {
    times == 1
  } else {
    times <= Int(borders(below, number, cut))
  }
}

spec fn drops_nothing(
  body: Body,
  below: [Planned],
  row: [Planned],
  cut: [Course],
  gauge: Gauge,
) -> Bool {
  every number: Int {
    may_take(times_taken(row, number), body, below, number, cut, gauge)
  }
}

spec fn row_before(rows: [List<Planned>], number: Int) -> [Planned] {
  if 0 < number <= rows.size { rows[number - 1] } else { [] }
}

pub fn Pattern.new(body: Body, collar: Dab, gauge: Gauge) -> Pattern {
  spec cuts = courses.lay_out(body, collar, gauge)
  claim result.rows.size == cuts.size
  claim every number, row in result.rows {
    drops_nothing(body, row_before(result.rows, number), row, cuts[number], gauge)
  }

  var rows = List<List<Planned>>(), below = List<Planned>()
  for number, row_courses in courses.lay_out(body, collar, gauge) {
    invariant rows.size == number and identical(below[..], row_before(rows, number))

    row = plan_row(body, below, row_courses, gauge, number)
    rows.push(row)
    below = row
  }

  Pattern { collar, gauge, rows }
}

// Beyond the pattern's last row, there are no stitches.
pub fn Pattern.row(self, number: Int) -> [Planned] {
  if 0 <= number < @rows.size { @rows[number] } else { [] }
}

fn plan_row(
  body: Body,
  below: [Planned],
  cut: [Course],
  gauge: Gauge,
  number: Int,
) -> List<Planned> {
  claim drops_nothing(body, below, result, cut, gauge)

  var row = List<Planned>()
  by_course = landings(body, below, cut, gauge)
  for index, landed in by_course {
    invariant every loop_number: Int {
      times_taken(row, loop_number) == by_course[..index].sum(done => holders(done, loop_number))
    }

    course = cut[index]
    slots =
      shaping.shape(landed, course.line.length() / gauge.stitch_width, fewest: course.branches)
    row.append(place(slots, course, below, gauge))
  }

  // The work is turned at the end of each row, so the needles go back the way that they came.
  if number % 2 == 1 { row.reverse() }
  interleave_sleeves(edit row)
  row
}

// For each course, the loops that it takes. One that lands nowhere will be finished off.
fn landings(body: Body, below: [Planned], row: [Course], gauge: Gauge) -> List<List<Slot>> {
  claim result.size == row.size
  claim every number: Int {
    may_take(result.sum(slots => holders(slots, number)), body, below, number, row, gauge)
  }

  var landed = List.filled(row.size, List<Slot>())
  for number, target in targets(body, below, row, gauge) {
    (course, nearest) = target else continue
    landed[course].push(Slot { move: :knit(number), along: nearest.along / gauge.stitch_width })
  }

  landed
}

// For each loop, the number of the course that its column runs on into, and where. It's none if the
// column runs off the body.
fn targets(body: Body, below: [Planned], row: [Course], gauge: Gauge) -> List<(Int, Nearest)?> {
  claim result.size == below.size
  claim every number, target in result {
    may_take(Int(target is not none), body, below, number, row, gauge)
  }

  lines = row.map(course => course.line)
  var found =
    below.map(stitch => nearest_on_body(body, lines, stitch.at, gauge.row_height() * 1.25))

  // Past a neck or round a corner, no column may run into a course, which still has to hang from
  // something.
  for index, course in row {
    if found.any(target => target?.0 == index) { continue }
    number = nearest_spare_loop(below, found, course) else continue
    found[number] = (index, course.line.nearest_anywhere(below[number].at))
  }

  found
}

// A loop is spare unless it's the only one that some course hangs from.
fn nearest_spare_loop(below: [Planned], taken: [(Int, Nearest)?], course: Course) -> Int? {
  claim if result is some(number) {
    0 <= number < below.size and below[number].strip == course.behind
  }

  var best: Int? = none, least_gap = F32.infinity()
  for number, stitch in below {
    if stitch.strip != course.behind { continue }
    if taken[number] is some((taker, _)) and taken.count(target => target?.0 == taker) == 1 {
      continue
    }

    gap = course.line.gap_to(stitch.at)
    if gap < least_gap { (best, least_gap) = (some(number), gap) }
  }

  best
}

// Each stitch is stretched or squeezed to meet its neighbors, within what yarn can do.
fn place(slots: [Slot], course: Course, below: [Planned], gauge: Gauge) -> List<Planned> {
  claim every number: Int { times_taken(result, number) == holders(slots, number) }

  List.filled_by(slots.size, index => {
    slot = slots[index]
    (first, last) = (max(index - 1, 0), min(index + 1, slots.size - 1))
    stretch = if first == last {
      F32(1)
    } else {
      (slots[last].along - slots[first].along) / F32(last - first)
    }

    at = course.line.point_at(slot.along * gauge.stitch_width)
    heading = course.line.heading_at(slot.along * gauge.stitch_width)
    rise = match slot.move {
      :increase => heading.perpendicular() * gauge.row_height()
      :knit(only) => at - below[only].at
      :merge(left, right) => at - below[left].at.mix(below[right].at, 0.5)
    }

    across = heading * (gauge.stitch_width * stretch.clamp(0.75, 1.35) / 2)
    Planned {
      move: slot.move,
      at,
      across,
      rise,
      sleeve: course.sleeve,
      strip: course.ahead,
      is_purl: course.is_edging,
    }
  })
}

// All of the sleeves are knitted at once, and reach the end of the row together.
fn interleave_sleeves(edit row: [Planned]) {
  claim every number: Int { times_taken(row, number) == times_taken(old row, number) }

  var counts = Map<Int, Int>()
  for edit stitch in row {
    edit count = counts.get_or_insert(stitch.sleeve, 0)
    stitch.when = F32(count) + 0.5
    count += 1
  }

  for edit stitch in row { stitch.when /= F32(counts[stitch.sleeve]) }
  row.sort_with((a, b) => a.when < b.when)
}
