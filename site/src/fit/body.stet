// The shape of a creature, on a sheet of square cells. A cell is the world's unit of length. The
// parts in body/ draw on it, color it in and find room on it.
import math { tau }
import shading { Vec2, direction, floor, mix, saturate, vec2 }

part body/marks, body/loops, body/patches, body/flood, body/room

// Depths are only worked out this far beyond the body's edge. Blank paper counts as that far off.
const depth_range: F32 = 6

// Every cell that's colored in is this deep, which is too deep for the outline to be drawn there.
const flat_color_depth: F32 = 6

// One touch of the crayon. A stroke is a list of them.
pub data Dab { at: Vec2, radius: F32 }

// `depths` says how far inside a stroke the middle of each cell is, row by row. It's negative
// outside the body.
pub type Body {
  pub readonly width: Size,
  pub readonly height: Size,
  pub readonly depths: List<F32>,
} where depths.size == width * height

pub fn Body.new(width: Size, height: Size) -> Body {
  Body { width, height, depths: List.filled(width * height, -depth_range) }
}

pub fn Body.of(width: Size, height: Size, take depths: List<F32>) -> Body {
  require depths.size == width * height

  Body { width, height, depths }
}

pub fn Body.extent(self) -> Vec2 { vec2(F32(@width), F32(@height)) }

pub fn Body.is_on_sheet(self, at: Vec2, inset: F32 = 0) -> Bool {
  inset <= at.x <= F32(@width) - inset and inset <= at.y <= F32(@height) - inset
}

// Whether the sheet meets a path, at one of its places or on the way to the next.
pub fn Body.sheet_meets(self, path: [Vec2]) -> Bool {
  half = @extent() / 2
  for index, to in path {
    from = path[max(index - 1, 0)]
    (offset, reach) = (from.mix(to, 0.5) - half, (to - from) / 2)
    is_level = offset.x.abs() <= half.x + reach.x.abs() and offset.y.abs() <= half.y + reach.y.abs()

    // A slanting line may still pass to one side of all four corners.
    aside = reach.perpendicular()
    if is_level and offset.dot(aside).abs() <= half.dot(aside.abs()) { return true }
  }

  false
}

pub fn Body.is_empty(self) -> Bool { @depths.all(depth => depth <= 0) }

pub fn Body.has_cell(self, x: Int, y: Int) -> Bool {
  0 <= x < @width and 0 <= y < @height and @depths[y * @width + x] > 0
}

pub fn Body.covers(self, at: Vec2) -> Bool { @has_cell(cell_of(at.x), cell_of(at.y)) }

// Whether the straight line between two places stays on the body. Its ends aren't looked at, so
// they may lie on the very edge.
pub fn Body.connects(self, from: Vec2, to: Vec2) -> Bool {
  steps = cell_of((to - from).length()) + 1
  for step in 1..steps {
    if not @covers(from.mix(to, F32(step) / F32(steps))) { return false }
  }

  true
}

// How much of a circle's rim is on the body, from 0 to 1.
pub fn Body.share_covered(self, center: Vec2, radius: F32) -> F32 {
  var covered = 0
  for hour in 0..12 {
    if @covers(center + direction(tau * F32(hour) / 12) * radius) { covered += 1 }
  }

  F32(covered) / 12
}

pub fn cell_of(coordinate: F32) -> Int { coordinate.floor().to_int_clamped(-100_000, 100_000) }

pub fn middle_of(x: Int, y: Int) -> Vec2 { vec2(F32(x) + 0.5, F32(y) + 0.5) }
