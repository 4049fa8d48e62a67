// The shape of a creature, on a sheet of square cells. A cell is the world's unit of length.
import math { tau }
import shading { Vec2, direction, floor, mix, saturate, vec2 }

// Depths are only worked out this far beyond the body's edge.
const margin: F32 = 6

// The outline that's drawn round the body goes no deeper than this.
const outline_depth: F32 = 2

// A mouse can be dragged far out of the window. If a stroke ranges over more cells than this, its
// loops are found on coarser ones, so that it can't use up the page's memory.
const longest_fence: F32 = 1500

// One touch of the crayon. A stroke is a list of them.
pub data Dab { at: Vec2, radius: F32 }

// `depths` says how far inside a stroke the middle of each cell is, row by row. It's negative
// outside the body.
pub type Body {
  pub readonly width: Size,
  pub readonly height: Size,
  pub readonly depths: List<F32>,
} where depths.size == width * height

pub fn Body.new(width: Size, height: Size) -> Body {
  Body { width, height, depths: List.filled(width * height, -margin) }
}

pub fn Body.of(width: Size, height: Size, take depths: List<F32>) -> Body {
  require depths.size == width * height

  Body { width, height, depths }
}

pub fn Body.extent(self) -> Vec2 { vec2(F32(@width), F32(@height)) }

pub fn Body.is_on_sheet(self, at: Vec2, inset: F32 = 0) -> Bool {
  inset <= at.x <= F32(@width) - inset and inset <= at.y <= F32(@height) - inset
}

// Whether a path meets the sheet, at one of its places or on the way to the next.
pub fn Body.is_on_path(self, path: [Vec2]) -> Bool {
  half = @extent() / 2
  for index, to in path {
    from = path[max(index - 1, 0)]
    (offset, reach) = (from.mix(to, 0.5) - half, (to - from) / 2)
    is_level = offset.x.abs() <= half.x + reach.x.abs() and offset.y.abs() <= half.y + reach.y.abs()

    // A slanting line may still pass to one side of all four corners.
    aside = reach.perpendicular()
    if is_level and offset.dot(aside).abs() <= half.dot(aside.abs()) { return true }
  }

  false
}

pub fn Body.is_empty(self) -> Bool { @depths.all(depth => depth <= 0) }

pub fn Body.has_cell(self, x: Int, y: Int) -> Bool {
  0 <= x < @width and 0 <= y < @height and @depths[y * @width + x] > 0
}

pub fn Body.covers(self, at: Vec2) -> Bool { @has_cell(cell_of(at.x), cell_of(at.y)) }

// Whether the straight line between two places stays on the body. Its ends aren't looked at, so
// they may lie on the very edge.
pub fn Body.connects(self, from: Vec2, to: Vec2) -> Bool {
  steps = cell_of((to - from).length()) + 1
  for step in 1..steps {
    if not @covers(from.mix(to, F32(step) / F32(steps))) { return false }
  }

  true
}

// How much of a circle's rim is on the body, from 0 to 1.
pub fn Body.share_covered(self, center: Vec2, radius: F32) -> F32 {
  var covered = 0
  for hour in 0..12 {
    if @covers(center + direction(tau * F32(hour) / 12) * radius) { covered += 1 }
  }

  F32(covered) / 12
}

pub fn cell_of(coordinate: F32) -> Int { coordinate.floor().to_int_clamped(-100_000, 100_000) }

pub fn middle_of(x: Int, y: Int) -> Vec2 { vec2(F32(x) + 0.5, F32(y) + 0.5) }

// ## Drawing on it

// Adds the mark that the crayon makes as it goes from one dab to the next.
pub fn Body.paint(edit self, from: Dab, to: Dab) {
  reach = max(from.radius, to.radius) + margin
  (low, high) = (from.at.min(to.at) - reach, from.at.max(to.at) + reach)
  span = to.at - from.at
  for y in max(cell_of(low.y), 0)..min(cell_of(high.y) + 1, @height) {
    for x in max(cell_of(low.x), 0)..min(cell_of(high.x) + 1, @width) {
      offset = middle_of(x, y) - from.at
      along = saturate(offset.dot(span) / max(span.length_squared(), 0.001))
      @deepen(x, y, mix(from.radius, to.radius, along) - (offset - span * along).length())
    }
  }
}

pub fn Body.paint_stroke(edit self, stroke: [Dab]) {
  for index, dab in stroke { @paint(stroke[max(index - 1, 0)], dab) }
}

// Colors in whatever a stroke goes round, as though its ends were joined.
pub fn Body.fill(edit self, outline: [Dab]) {
  for y in 0..@height {
    var times_round = 0, left = 0
    for crossing in crossings(outline, F32(y) + 0.5) {
      right = cell_of(crossing.x).clamp(0, @width)
      if times_round != 0 {
        for x in left..right { @deepen(x, y, margin) }
      }

      times_round += if crossing.is_downward { 1 } else { -1 }
      left = right
    }
  }
}

// Colors in the paper that a stroke has shut in, wherever its ends are. A loop may close off the
// paper, so the stroke is drawn again on a sheet that holds all of it.
pub fn Body.fill_loops(edit self, stroke: [Dab]) {
  var low = Vec2.zero(), high = @extent()
  for dab in stroke { (low, high) = (low.min(dab.at), high.max(dab.at)) }
  grain = max((high - low).max_abs_component() / longest_fence, 1)
  corner = low.map(floor) - margin * grain
  size = (high - corner) / grain + margin
  var fence = Body(cell_of(size.x), cell_of(size.y))
  fence.paint_stroke(stroke.map(dab => Dab {
    at: (dab.at - corner) / grain,
    radius: max(dab.radius / grain, 1),
  }))

  is_outside = fence.flood(fence.edge_cells())
  for y in 0..@height {
    for x in 0..@width {
      at = (middle_of(x, y) - corner) / grain
      if fence.is_in_loop(cell_of(at.x), cell_of(at.y), is_outside) { @deepen(x, y, margin) }
    }
  }
}

// A loop's color laps over its stroke by two cells, so that no line shows between them.
fn Body.is_in_loop(self, column: Int, row: Int, is_outside: [Bool]) -> Bool {
  if is_outside[row * @width + column] { return false }
  for y in row - 2..=row + 2 {
    for x in column - 2..=column + 2 {
      if not @has_cell(x, y) and not is_outside[y * @width + x] { return true }
    }
  }

  false
}

// Nothing is taken away, and a cell is only added if there's now body on all four sides of it. So
// each patch that's added is whole, and none was open to the sheet's edge.
pub spec fn Body.only_adds_patches_to(self, before: Body) -> Bool {
  (@width, @height) == (before.width, before.height) and every y in 0..@height {
    every x in 0..@width {
      if before.has_cell(x, y) {
        @has_cell(x, y)
      } else if @has_cell(x, y) {
        @has_cell(x - 1, y) and @has_cell(x + 1, y) and @has_cell(x, y - 1) and @has_cell(x, y + 1)
      }
    }
  }
}

// The body with the patch of paper round a place colored in, or none if that place is on the body
// or open to the sheet's edge.
pub fn Body.with_patch_filled(self, at: Vec2) -> Body? {
  claim if result is some(after) { after.only_adds_patches_to(self) }
  claim if result is some(after) { after.covers(at) and not @covers(at) }

  (x, y) = (cell_of(at.x), cell_of(at.y))
  if not (0 <= x < @width and 0 <= y < @height) or @has_cell(x, y) { return none }
  start = y * @width + x
  is_in_patch = @flood([start])
  is_spared = @flood(@edge_cells() + @paper_that_shows(is_in_patch))
  if is_spared[start] { return none }

  // Following the patch's outline too reaches the specks that its sharp corners break up into.
  is_reached = @flood([start], deepest: outline_depth)
  var filled = copy self
  for index, depth in @depths {
    if depth > 0 { continue }
    if is_reached[index] and not is_spared[index] { filled.depths[index] = margin }
  }

  filled.rub_out_lines(is_reached)
  proof fills_whole_patches(self, filled, is_reached, is_spared)
  filled
}

// The bare neighbors of a cell that's added were reached too, and weren't spared, or it would be.
proof fn fills_whole_patches(before: Body, after: Body, is_reached: [Bool], is_spared: [Bool]) {
  require (after.width, after.height) == (before.width, before.height)
  require is_reached.size == before.depths.size and is_spared.size == before.depths.size
  require before.has_spread(is_reached, outline_depth, []) and before.has_spread(is_spared, 0, [])
  require every cell in before.edge_cells() { before.is_settled(cell, is_spared, 0, []) }
  require every cell, depth in before.depths {
    (after.depths[cell] > 0) == (depth > 0 or (is_reached[cell] and not is_spared[cell]))
  }

  claim after.only_adds_patches_to(before)

  prove every y in 0..before.height {
    every x in 0..before.width {
      if after.has_cell(x, y) and not before.has_cell(x, y) {
        0 < x < before.width - 1 and 0 < y < before.height - 1
      }
    }
  }
}

// Deepens some of the body's cells by how far they are from any paper, so that no line is left
// where there's no longer an edge.
fn Body.rub_out_lines(edit self, is_chosen: [Bool]) {
  claim (@width, @height) == old (@width, @height)
  claim every cell, depth in @depths { (depth > 0) == ((old @depths)[cell] > 0) }

  for index, room in @clearances() {
    depth = room - outline_depth
    if is_chosen[index] and 0 < @depths[index] < depth { @depths[index] = depth }
  }
}

// Where paper is less than a cell wide, the outline hides it.
fn Body.paper_that_shows(self, is_left_out: [Bool]) -> List<Int> {
  var cells = List<Int>()
  for cell, depth in @depths {
    if depth < -0.5 and not is_left_out[cell] { cells.push(cell) }
  }

  cells
}

fn Body.edge_cells(self) -> List<Int> {
  claim every x in 0..@width { result.has(x) and result.has((@height - 1) * @width + x) }
  claim every y in 0..@height {
    result.has(y * @width) and result.has(y * @width + @width - 1)
  }

  var cells = List<Int>()
  for x in 0..@width { cells.extend([x, (@height - 1) * @width + x]) }
  for y in 0..@height { cells.extend([y * @width, y * @width + @width - 1]) }
  cells
}

// Whether each cell can be reached from one of these, going no farther into the body than
// `deepest`. It may step from the end of one row to the start of the next, which is harmless, as
// both are on the sheet's edge.
fn Body.flood(self, take next: List<Int>, deepest: F32 = 0) -> List<Bool> {
  claim result.size == @depths.size
  claim every cell in old next { @is_settled(cell, result, deepest, []) }
  claim @has_spread(result, deepest, [])

  var is_reached = List.filled(@depths.size, false)
  while next.pop() is some(cell) {
    invariant every start in old next { @is_settled(start, is_reached, deepest, next) }
    invariant @has_spread(is_reached, deepest, next)

    if not (0 <= cell < @depths.size) or @depths[cell] > deepest { continue }
    if replace(edit is_reached[cell], true) { continue }
    next.extend([cell - @width, cell + @width, cell - 1, cell + 1])
  }

  is_reached
}

// A flood can't enter this cell, or else it has reached it or is about to.
spec fn Body.is_settled(self, cell: Int, is_reached: [Bool], deepest: F32, next: [Int]) -> Bool {
  not (0 <= cell < @depths.size)
    or @depths[cell] > deepest
    or is_reached.get(cell) == true
    or next.has(cell)
}

// So is each cell that's beside one that it has reached.
spec fn Body.has_spread(self, is_reached: [Bool], deepest: F32, next: [Int]) -> Bool {
  every cell in 0..is_reached.size {
    if is_reached[cell] {
      @is_settled(cell - 1, is_reached, deepest, next)
        and @is_settled(cell + 1, is_reached, deepest, next)
        and @is_settled(cell - @width, is_reached, deepest, next)
        and @is_settled(cell + @width, is_reached, deepest, next)
    }
  }
}

data Crossing { x: F32, is_downward: Bool }

// The places where an outline crosses a level line, from left to right.
fn crossings(outline: [Dab], y: F32) -> List<Crossing> {
  var found = List<Crossing>()
  for index, dab in outline {
    (from, to) = (dab.at, outline[(index + 1) % outline.size].at)
    if (from.y < y) != (to.y < y) {
      x = mix(from.x, to.x, (y - from.y) / (to.y - from.y))
      found.push(Crossing { x, is_downward: from.y < y })
    }
  }

  found.sort_with((a, b) => a.x < b.x)
  found
}

fn Body.deepen(edit self, x: Int, y: Int, depth: F32) {
  @depths[y * @width + x] = max(@depths[y * @width + x], depth)
}

// ## Finding room on it

// The largest circle that fits on the body with its center within `reach` of a place, roughly.
pub fn Body.roomiest_near(self, place: Vec2, reach: F32) -> Dab? {
  var best: Dab? = none
  for index, room in @clearances() {
    if room <= (best?.radius else 0) { continue }
    at = middle_of(index % @width, index / @width)
    if (at - place).length() <= reach { best = Dab { at, radius: room } }
  }

  best
}

// Each cell's distance from the nearest one that's bare. One sweep carries distances down the
// sheet, and another carries them back up.
fn Body.clearances(self) -> List<F32> {
  var room = @depths.map(depth => if depth > 0 { F32(@width) } else { F32(0) })
  for index in 0..room.size { @carry_clearance(edit room, index, -1) }
  for index in reverse 0..room.size { @carry_clearance(edit room, index, 1) }
  room
}

fn Body.carry_clearance(self, edit room: [F32], index: Int, back: Int) {
  if room[index] == 0 { return }
  (x, y) = (index % @width, index / @width)
  for (dx, dy) in [(back, 0), (-1, back), (0, back), (1, back)] {
    beside = if @has_cell(x + dx, y + dy) { room[index + dy * @width + dx] } else { 0 }
    room[index] = min(room[index], beside + F32(dx * dx + dy * dy).sqrt())
  }
}
