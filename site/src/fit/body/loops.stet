// Coloring in a stroke, when the crayon is lifted.
part of body

// ## A stroke that ends near where it began

// Colors in whatever the stroke goes round, as though its ends were joined.
pub fn Body.fill_closed_stroke(edit self, outline: [Dab]) {
  for y in 0..@height {
    var times_round = 0, left = 0
    for crossing in crossings(outline, F32(y) + 0.5) {
      right = cell_of(crossing.x).clamp(0, @width)
      if times_round != 0 {
        for x in left..right { @deepen(x, y, flat_color_depth) }
      }

      times_round += if crossing.is_downward { 1 } else { -1 }
      left = right
    }
  }
}

data Crossing { x: F32, is_downward: Bool }

// The places where an outline crosses a level line, from left to right.
fn crossings(outline: [Dab], y: F32) -> List<Crossing> {
  var found = List<Crossing>()
  for index, dab in outline {
    (from, to) = (dab.at, outline[(index + 1) % outline.size].at)
    if (from.y < y) != (to.y < y) {
      x = mix(from.x, to.x, (y - from.y) / (to.y - from.y))
      found.push(Crossing { x, is_downward: from.y < y })
    }
  }

  found.sort_with((a, b) => a.x < b.x)
  found
}

// ## A stroke that runs into itself

// Colors in the paper that the stroke alone has shut in, wherever its ends are.
pub fn Body.fill_loops_in_stroke(edit self, stroke: [Dab]) {
  tracing = Tracing(stroke, @extent())
  for y in 0..@height {
    for x in 0..@width {
      if tracing.is_in_loop(middle_of(x, y)) { @deepen(x, y, flat_color_depth) }
    }
  }
}

// A mouse can be dragged far out of the window. If a stroke ranges over more cells than this, it's
// traced on coarser ones, so that it can't use up the page's memory.
const longest_tracing: F32 = 1500

// A loop's color laps over its stroke by this many of a tracing's cells, so that no line shows
// between them.
const overlap = 2

// A tracing has this many cells to spare on every side. That has to be more than `overlap`.
const tracing_border: F32 = 6

// One stroke, drawn again by itself. A loop may close off the paper, so a tracing covers both the
// sheet and all of the stroke.
//
// `corner` is where its top left is on the table. Each of its cells is `cell_size` of the sheet's
// across, which is 1 unless the stroke is very long. `is_outside` marks those that can be reached
// from its edge without crossing the stroke.
type Tracing { stroke: Body, corner: Vec2, cell_size: F32, is_outside: List<Bool> }

fn Tracing.new(dabs: [Dab], sheet_extent: Vec2) -> Tracing {
  var low = Vec2.zero(), high = sheet_extent
  for dab in dabs { (low, high) = (low.min(dab.at), high.max(dab.at)) }
  cell_size = max((high - low).max_abs_component() / longest_tracing, 1)
  corner = low.map(floor) - tracing_border * cell_size
  size = (high - corner) / cell_size + tracing_border

  // However coarse the cells are, the line is too thick for a flood to leak through.
  var stroke = Body(cell_of(size.x), cell_of(size.y))
  stroke.paint_stroke(dabs.map(dab => Dab {
    at: (dab.at - corner) / cell_size,
    radius: max(dab.radius / cell_size, 1),
  }))

  is_outside = stroke.flood(stroke.edge_cells())
  Tracing { stroke, corner, cell_size, is_outside }
}

// Whether a place is in a loop, or in its overlap. It has to be on the sheet. The border then lies
// all round it, which is what keeps the cells that are looked at in bounds.
fn Tracing.is_in_loop(self, place: Vec2) -> Bool {
  at = (place - @corner) / @cell_size
  (column, row) = (cell_of(at.x), cell_of(at.y))
  if @is_outside[row * @stroke.width + column] { return false }
  for y in row - overlap..=row + overlap {
    for x in column - overlap..=column + overlap {
      if not @stroke.has_cell(x, y) and not @is_outside[y * @stroke.width + x] { return true }
    }
  }

  false
}
