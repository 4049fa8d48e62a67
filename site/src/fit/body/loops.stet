// Coloring in a stroke, when the crayon is lifted.
part of body

// A mouse can be dragged far out of the window. If a stroke ranges over more cells than this, its
// loops are found on coarser ones, so that it can't use up the page's memory.
const longest_fence: F32 = 1500

// Colors in whatever a stroke goes round, as though its ends were joined.
pub fn Body.fill(edit self, outline: [Dab]) {
  for y in 0..@height {
    var times_round = 0, left = 0
    for crossing in crossings(outline, F32(y) + 0.5) {
      right = cell_of(crossing.x).clamp(0, @width)
      if times_round != 0 {
        for x in left..right { @deepen(x, y, margin) }
      }

      times_round += if crossing.is_downward { 1 } else { -1 }
      left = right
    }
  }
}

data Crossing { x: F32, is_downward: Bool }

// The places where an outline crosses a level line, from left to right.
fn crossings(outline: [Dab], y: F32) -> List<Crossing> {
  var found = List<Crossing>()
  for index, dab in outline {
    (from, to) = (dab.at, outline[(index + 1) % outline.size].at)
    if (from.y < y) != (to.y < y) {
      x = mix(from.x, to.x, (y - from.y) / (to.y - from.y))
      found.push(Crossing { x, is_downward: from.y < y })
    }
  }

  found.sort_with((a, b) => a.x < b.x)
  found
}

// Colors in the paper that a stroke has shut in, wherever its ends are. A loop may close off the
// paper, so the stroke is drawn again on a sheet that holds all of it.
pub fn Body.fill_loops(edit self, stroke: [Dab]) {
  var low = Vec2.zero(), high = @extent()
  for dab in stroke { (low, high) = (low.min(dab.at), high.max(dab.at)) }
  grain = max((high - low).max_abs_component() / longest_fence, 1)
  corner = low.map(floor) - margin * grain
  size = (high - corner) / grain + margin
  var fence = Body(cell_of(size.x), cell_of(size.y))
  fence.paint_stroke(stroke.map(dab => Dab {
    at: (dab.at - corner) / grain,
    radius: max(dab.radius / grain, 1),
  }))

  is_outside = fence.flood(fence.edge_cells())
  for y in 0..@height {
    for x in 0..@width {
      at = (middle_of(x, y) - corner) / grain
      if fence.is_in_loop(cell_of(at.x), cell_of(at.y), is_outside) { @deepen(x, y, margin) }
    }
  }
}

// A loop's color laps over its stroke by two cells, so that no line shows between them.
fn Body.is_in_loop(self, column: Int, row: Int, is_outside: [Bool]) -> Bool {
  if is_outside[row * @width + column] { return false }
  for y in row - 2..=row + 2 {
    for x in column - 2..=column + 2 {
      if not @has_cell(x, y) and not is_outside[y * @width + x] { return true }
    }
  }

  false
}
