// Coloring in a patch of paper, when it's tapped.
part of body

// The outline that's drawn round the body goes no deeper than this.
const outline_depth: F32 = 2

// Nothing is taken away, and a cell is only added if there's now body on all four sides of it. So
// each patch that's added is whole, and none was open to the sheet's edge.
pub spec fn Body.only_adds_patches_to(self, before: Body) -> Bool {
  (@width, @height) == (before.width, before.height) and every y in 0..@height {
    every x in 0..@width {
      if before.has_cell(x, y) {
        @has_cell(x, y)
      } else if @has_cell(x, y) {
        @has_cell(x - 1, y) and @has_cell(x + 1, y) and @has_cell(x, y - 1) and @has_cell(x, y + 1)
      }
    }
  }
}

// The body with the patch of paper round a tap colored in, however many strokes shut it in. This is
// none if the tap is on the body, or its patch is open to the sheet's edge.
pub fn Body.with_tapped_patch_filled(self, at: Vec2) -> Body? {
  claim if result is some(after) { after.only_adds_patches_to(self) }
  claim if result is some(after) { after.covers(at) and not @covers(at) }

  (x, y) = (cell_of(at.x), cell_of(at.y))
  if not (0 <= x < @width and 0 <= y < @height) or @has_cell(x, y) { return none }
  start = y * @width + x
  is_in_patch = @flood([start])
  is_spared = @flood(@edge_cells() + @paper_that_shows(is_in_patch))
  if is_spared[start] { return none }

  // Following the patch's outline too reaches the specks that its sharp corners break up into.
  is_reached = @flood([start], deepest: outline_depth)
  var filled = copy self
  for index, depth in @depths {
    if depth > 0 { continue }
    if is_reached[index] and not is_spared[index] { filled.depths[index] = flat_color_depth }
  }

  filled.rub_out_lines(is_reached)
  proof fills_whole_patches(self, filled, is_reached, is_spared)
  filled
}

// The bare neighbors of a cell that's added were reached too, and weren't spared, or it would be.
proof fn fills_whole_patches(before: Body, after: Body, is_reached: [Bool], is_spared: [Bool]) {
  require (after.width, after.height) == (before.width, before.height)
  require is_reached.size == before.depths.size and is_spared.size == before.depths.size
  require before.has_spread(is_reached, outline_depth, []) and before.has_spread(is_spared, 0, [])
  require every cell in before.edge_cells() { before.is_settled(cell, is_spared, 0, []) }
  require every cell, depth in before.depths {
    (after.depths[cell] > 0) == (depth > 0 or (is_reached[cell] and not is_spared[cell]))
  }

  claim after.only_adds_patches_to(before)

  prove every y in 0..before.height {
    every x in 0..before.width {
      if after.has_cell(x, y) and not before.has_cell(x, y) {
        0 < x < before.width - 1 and 0 < y < before.height - 1
      }
    }
  }
}

// Deepens some of the body's cells by how far they are from any paper, so that no line is left
// where there's no longer an edge.
fn Body.rub_out_lines(edit self, is_chosen: [Bool]) {
  claim (@width, @height) == old (@width, @height)
  claim every cell, depth in @depths { (depth > 0) == ((old @depths)[cell] > 0) }

  for index, room in @clearances() {
    depth = room - outline_depth
    if is_chosen[index] and 0 < @depths[index] < depth { @depths[index] = depth }
  }
}

// Where paper is less than a cell wide, the outline hides it.
fn Body.paper_that_shows(self, is_left_out: [Bool]) -> List<Int> {
  var cells = List<Int>()
  for cell, depth in @depths {
    if depth < -0.5 and not is_left_out[cell] { cells.push(cell) }
  }

  cells
}
