// The cut of the garment. A course is one unbroken part of a row. This decides which sleeve each
// belongs to, and where a sleeve stops short in a cuff so that the limb's tip can poke out.
import ./body { Body, Dab, cell_of }
import ./contours
import ./gauge { Gauge }
import ./line { Line, nearest_on_body }

// The rows of purl at the collar and at each cuff.
const edging_rows = 2

// These are in cells.
const bare_tip: F32 = 10
const widest_cuff: F32 = 32

pub data Course { line: Line, sleeve: Int, is_edging: Bool }

// A line's place in the tree of rows. `sources` are the lines of the row before that lead to it,
// and the first of them is its parent. It has several where the knitting closes up behind a hole.
// `rows_ahead` counts the rows that it leads to, and `descendants` only those that it's a parent
// to.
data Branch {
  sources: List<Int>,
  rows_ahead: Int = 0,
  descendants: Int = 0,
  rejoins: Bool = false,
  heir: Int? = none,
  sleeve: Int = 0,
  is_in_cuff: Bool = false,
}

// The courses of each row. The collar's radius is that of its opening.
pub fn lay_out(body: Body, collar: Dab, gauge: Gauge) -> List<List<Course>> {
  height = gauge.row_height()
  rows = contours.trace_rows(body, collar.at, collar.radius + height / 2, height)
  bare_rows = cell_of(bare_tip / height) + 1
  var tree = List.filled_by(rows.size, row => rows[row].map(line => Branch {
    sources: if row == 0 { [] } else { sources_of(body, line, rows[row - 1], gauge) },
  }))

  count_rows_ahead(edit tree)
  mark_cuffs(edit tree, rows, bare_rows + edging_rows)
  number_sleeves(edit tree, bare_rows + edging_rows)

  var courses = List.filled(rows.size, List<Course>())
  for row, lines in rows {
    for index, line in lines {
      branch = tree[row][index]
      is_bare = branch.is_in_cuff and branch.rows_ahead < bare_rows
      is_sliver = branch.rows_ahead == 0 and line.length() < gauge.stitch_width * 0.6
      if is_bare or is_sliver { continue }
      is_edging = branch.is_in_cuff or row < edging_rows
      courses[row].push(Course { line, sleeve: branch.sleeve, is_edging })
    }
  }

  courses.filter(row => not row.is_empty())
}

// Looks back from points all along a line, beginning with its middle.
fn sources_of(body: Body, line: Line, before: [Line], gauge: Gauge) -> List<Int> {
  var sources = List<Int>()
  reach = gauge.row_height() * 1.5
  looks = cell_of(line.length() / gauge.stitch_width) + 3
  for look in 0..looks {
    place = line.point_at(line.length() * (F32((look + looks / 2) % looks) + 0.5) / F32(looks))
    (source, _) = nearest_on_body(body, before, place, reach) else continue
    if not sources.has(source) { sources.push(source) }
  }

  // Through a crooked neck, the row before may be just round a corner and out of sight.
  if sources.is_empty() {
    for source, other in before {
      if other.nearest(line.points[0], reach) is not none { sources.push(source) }
    }
  }

  sources
}

fn count_rows_ahead(edit tree: [List<Branch>]) {
  for row in reverse 1..tree.size {
    for index, branch in copy tree[row] {
      for rank, source in branch.sources {
        edit before = tree[row - 1][source]
        before.rows_ahead = max(before.rows_ahead, branch.rows_ahead + 1)
        if branch.rejoins or branch.sources.size > 1 { before.rejoins = true }
        if rank == 0 and branch.descendants >= before.descendants {
          before.descendants = branch.descendants + 1
          before.heir = index
        }
      }
    }
  }
}

// A cuff begins a few rows from the end of anything slim. A broad rump is covered to its edge, and
// so is a limb that runs back into the body.
fn mark_cuffs(edit tree: [List<Branch>], rows: [List<Line>], cuff_rows: Int) {
  for row in edging_rows..tree.size {
    for index, line in rows[row] {
      branch = tree[row][index]
      parent = branch.sources.first() else continue
      is_near_tip = branch.rows_ahead == cuff_rows - 1 and not branch.rejoins
      begins = is_near_tip and line.length() <= widest_cuff
      tree[row][index].is_in_cuff = begins or tree[row - 1][parent].is_in_cuff
    }
  }
}

// At a fork, the longest branch carries on the sleeve, and each of the others starts its own. A
// mere bump stays with its parent.
fn number_sleeves(edit tree: [List<Branch>], shortest: Int) {
  var sleeves = 0
  for row in 0..tree.size {
    for index, branch in copy tree[row] {
      parent = branch.sources.first().map(source => tree[row - 1][source])
      if parent is some(before) and (before.heir == index or branch.descendants < shortest) {
        tree[row][index].sleeve = before.sleeve
      } else {
        tree[row][index].sleeve = sleeves
        sleeves += 1
      }
    }
  }
}
