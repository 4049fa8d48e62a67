// Says where a body forks and ends by flooding it, so that tests needn't take the word of the code
// that traces rows and numbers sleeves. All that it shares with that code is the distances.
import shading { Vec2, mix, vec2 }
import ./body { Body, Dab, cell_of }
import ./distances { Distances }
import ./gauge { Gauge }

pub type Survey { body: Body, collar: Dab, gauge: Gauge, distances: Distances }

pub fn Survey.new(body: Body, collar: Dab, gauge: Gauge) -> Survey {
  Survey { body, collar, gauge, distances: Distances(body, collar.at) }
}

// How many rows from the first one a corner of a cell is.
fn Survey.row_of(self, x: Int, y: Int) -> F32 {
  (@distances.values[y * @distances.columns + x] - @collar.radius) / @gauge.row_height() - 0.5
}

// The same, for any place on the body.
pub fn Survey.row_at(self, place: Vec2) -> F32 {
  (x, y) = (cell_of(place.x), cell_of(place.y))
  top = mix(@row_of(x, y), @row_of(x + 1, y), place.x - F32(x))
  bottom = mix(@row_of(x, y + 1), @row_of(x + 1, y + 1), place.x - F32(x))
  mix(top, bottom, place.y - F32(y))
}

// A part of the body that's all in one piece. `last_row` is the farthest that it gets.
pub type Region { corners: Set<(Int, Int)> = Set(), pub readonly last_row: F32 = 0 }

pub fn Region.meets(self, other: Region) -> Bool {
  @corners.any(corner => other.corners.has(corner))
}

// All that can be reached from a place on a row, staying on the body and between two rows.
pub fn Survey.flood(self, place: Vec2, from_row: Int, to_row: Int) -> Region {
  var region = Region {}, cells = cells_round(place)
  while cells.pop() is some((left, top)) {
    if not @body.has_cell(left, top) { continue }
    for (x, y) in [(left, top), (left + 1, top), (left, top + 1), (left + 1, top + 1)] {
      row = @row_of(x, y)
      if not (F32(from_row) <= row < F32(to_row)) or region.corners.has((x, y)) { continue }
      region.corners.add((x, y))
      region.last_row = max(region.last_row, row)
      cells.extend([(x - 1, y - 1), (x, y - 1), (x - 1, y), (x, y)])
    }
  }

  region
}

// A place that's on the side of a cell is in the next one too.
fn cells_round(place: Vec2) -> List<(Int, Int)> {
  nudges = [F32(-0.001), 0.001]
  nudges.flat_map(dx => nudges.map(dy => (cell_of(place.x + dx), cell_of(place.y + dy))))
}

// Whether some bare paper is shut in by the body.
pub fn has_hole(body: Body) -> Bool {
  columns = body.width + 2
  var is_outside = List.filled(columns * (body.height + 2), false)
  var next: List<(Int, Int)> = [(-1, -1)]
  while next.pop() is some((x, y)) {
    if not (-1 <= x <= body.width and -1 <= y <= body.height) or body.has_cell(x, y) { continue }
    if replace(edit is_outside[(y + 1) * columns + x + 1], true) { continue }
    next.extend([(x - 1, y), (x + 1, y), (x, y - 1), (x, y + 1)])
  }

  is_outside.count(is_bare => not is_bare) > body.depths.count(depth => depth > 0)
}

test "a ring has a hole, and a horseshoe hasn't" {
  ring = [vec2(10, 10), vec2(10, 40), vec2(40, 40), vec2(40, 10), vec2(10, 10)]
  var body = Body(50, 50)
  body.paint_stroke(ring[..4].map(at => Dab { at, radius: 5 }))
  expect not has_hole(body)
  body.paint_stroke(ring.map(at => Dab { at, radius: 5 }))
  expect has_hole(body)
}
