// Finding the paper that can be reached from some cells. Coloring in goes by this.
part of body

fn Body.edge_cells(self) -> List<Int> {
  claim every x in 0..@width { result.has(x) and result.has((@height - 1) * @width + x) }
  claim every y in 0..@height {
    result.has(y * @width) and result.has(y * @width + @width - 1)
  }

  var cells = List<Int>()
  for x in 0..@width { cells.extend([x, (@height - 1) * @width + x]) }
  for y in 0..@height { cells.extend([y * @width, y * @width + @width - 1]) }
  cells
}

// Whether each cell can be reached from one of these, going no farther into the body than
// `deepest`. It may step from the end of one row to the start of the next, which is harmless, as
// both are on the sheet's edge.
fn Body.flood(self, take next: List<Int>, deepest: F32 = 0) -> List<Bool> {
  claim result.size == @depths.size
  claim every cell in old next { @is_settled(cell, result, deepest, []) }
  claim @has_spread(result, deepest, [])

  var is_reached = List.filled(@depths.size, false)
  while next.pop() is some(cell) {
    invariant every start in old next { @is_settled(start, is_reached, deepest, next) }
    invariant @has_spread(is_reached, deepest, next)

    if not (0 <= cell < @depths.size) or @depths[cell] > deepest { continue }
    if replace(edit is_reached[cell], true) { continue }
    next.extend([cell - @width, cell + @width, cell - 1, cell + 1])
  }

  is_reached
}

// A flood can't enter this cell, or else it has reached it or is about to.
spec fn Body.is_settled(self, cell: Int, is_reached: [Bool], deepest: F32, next: [Int]) -> Bool {
  not (0 <= cell < @depths.size)
    or @depths[cell] > deepest
    or is_reached.get(cell) == true
    or next.has(cell)
}

// So is each cell that's beside one that it has reached.
spec fn Body.has_spread(self, is_reached: [Bool], deepest: F32, next: [Int]) -> Bool {
  every cell in 0..is_reached.size {
    if is_reached[cell] {
      @is_settled(cell - 1, is_reached, deepest, next)
        and @is_settled(cell + 1, is_reached, deepest, next)
        and @is_settled(cell - @width, is_reached, deepest, next)
        and @is_settled(cell + @width, is_reached, deepest, next)
    }
  }
}
