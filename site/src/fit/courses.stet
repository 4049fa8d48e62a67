// The cut of the garment. A course is one unbroken part of a row. This decides which sleeve each
// belongs to, and where a sleeve stops short in a cuff so that the limb's tip can poke out.
import ./body { Body, Dab, cell_of }
import ./contours { Contour }
import ./gauge { Gauge }
import ./line { Line }

// The rows of purl at the collar and at each cuff.
const edging_rows = 2

// These are in cells.
const bare_tip: F32 = 10
const widest_cuff: F32 = 32

// `behind` and `ahead` are the strips on either side of it, and `branches` counts the courses that
// it leads to.
pub data Course {
  line: Line,
  sleeve: Int,
  is_edging: Bool,
  behind: Int,
  ahead: Int,
  branches: Int = 0,
}

// A line's place in the tree of rows. `sources` are the lines of the row before that lead to it,
// and the first of them is its parent. It has several where the knitting closes up behind a hole.
// `rows_ahead` counts the rows that it leads to, and `descendants` only those that it's a parent
// to. It `rejoins` if it meets another line, or leads to one that does, even if they meet head-on
// and no row follows.
data Branch {
  sources: List<Int>,
  rows_ahead: Int = 0,
  descendants: Int = 0,
  rejoins: Bool,
  heir: Int? = none,
  sleeve: Int = 0,
  is_in_cuff: Bool = false,
}

// The courses of each row. The collar's radius is that of its opening.
pub fn lay_out(body: Body, collar: Dab, gauge: Gauge) -> List<List<Course>> {
  height = gauge.row_height()
  rows = contours.trace_rows(body, collar.at, collar.radius + height / 2, height)
  bare_rows = cell_of(bare_tip / height) + 1
  var tree = List.filled_by(rows.size, row => rows[row].map(contour => Branch {
    sources: if row == 0 { [] } else { sources_of(contour, rows[row - 1]) },
    rejoins: rows[row].count(other => other.ahead == contour.ahead) > 1,
  }))

  count_rows_ahead(edit tree)
  mark_cuffs(edit tree, rows, bare_rows + edging_rows)
  number_sleeves(edit tree, bare_rows + edging_rows)

  var courses = List.filled(rows.size, List<Course>())
  for row, lines in rows {
    for index, contour in lines {
      (line, branch) = (contour.line, tree[row][index])
      is_bare = branch.is_in_cuff and branch.rows_ahead < bare_rows
      is_sliver = branch.rows_ahead == 0 and line.length() < gauge.stitch_width * 0.6
      if is_bare or is_sliver { continue }
      is_edging = branch.is_in_cuff or row < edging_rows
      courses[row].push(Course {
        line,
        sleeve: branch.sleeve,
        is_edging,
        behind: contour.behind,
        ahead: contour.ahead,
      })
    }
  }

  for row in 1..courses.size {
    strips = courses[row].map(next => next.behind)
    for edit course in courses[row - 1] {
      course.branches = strips.count(strip => strip == course.ahead)
    }
  }

  courses.filter(row => not row.is_empty())
}

// The one that's nearest to the line's middle comes first.
fn sources_of(contour: Contour, before: [Contour]) -> List<Int> {
  var sources = List<Int>()
  for source, other in before {
    if other.ahead == contour.behind { sources.push(source) }
  }

  middle = contour.line.middle()
  sources.sort_with((a, b) => before[a].line.gap_to(middle) < before[b].line.gap_to(middle))
  sources
}

fn count_rows_ahead(edit tree: [List<Branch>]) {
  for row in reverse 1..tree.size {
    for index, branch in copy tree[row] {
      for rank, source in branch.sources {
        edit before = tree[row - 1][source]
        before.rows_ahead = max(before.rows_ahead, branch.rows_ahead + 1)
        if branch.rejoins { before.rejoins = true }
        if rank == 0 and branch.descendants >= before.descendants {
          before.descendants = branch.descendants + 1
          before.heir = index
        }
      }
    }
  }
}

// A cuff begins a few rows from the end of anything slim. A broad rump is covered to its edge, and
// so is a limb that runs back into the body.
fn mark_cuffs(edit tree: [List<Branch>], rows: [List<Contour>], cuff_rows: Int) {
  for row in edging_rows..tree.size {
    for index, contour in rows[row] {
      branch = tree[row][index]
      parent = branch.sources.first() else continue
      is_near_tip = branch.rows_ahead == cuff_rows - 1 and not branch.rejoins
      begins = is_near_tip and contour.line.length() <= widest_cuff
      tree[row][index].is_in_cuff = begins or tree[row - 1][parent].is_in_cuff
    }
  }
}

// At a fork, the longest branch carries on the sleeve, and each of the others starts its own. A
// mere bump stays with its parent.
fn number_sleeves(edit tree: [List<Branch>], shortest: Int) {
  var sleeves = 0
  for row in 0..tree.size {
    for index, branch in copy tree[row] {
      parent = branch.sources.first().map(source => tree[row - 1][source])
      if parent is some(before) and (before.heir == index or branch.descendants < shortest) {
        tree[row][index].sleeve = before.sleeve
      } else {
        tree[row][index].sleeve = sleeves
        sleeves += 1
      }
    }
  }
}
