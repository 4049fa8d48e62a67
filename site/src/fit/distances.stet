// How far each part of a body is from its collar, by the shortest way that stays on the body. They
// are found by fast marching, which spreads outward from the collar as a wave would.
import shading { Vec2, vec2 }
import ./body { Body, cell_of }

pub const unreached: F32 = 1e9

// A marching wave is least accurate where it's tightly curved, so within this many cells of the
// collar, distances are measured directly.
const head_start = 10

// There's a distance for each corner of the body's cells, row by row.
pub type Distances { pub readonly columns: Int, pub readonly values: List<F32> }

pub fn Distances.new(body: Body, collar: Vec2) -> Distances {
  columns = body.width + 1
  var distances = Distances { columns, values: List.filled(columns * (body.height + 1), unreached) }
  var wave = Heap.of(distances.in_sight_of(body, collar), is_nearer)
  while wave.pop(is_nearer) is some(next) {
    if distances.values[next.corner] != unreached { continue }
    distances.values[next.corner] = next.distance
    for (dx, dy) in [(1, 0), (-1, 0), (0, 1), (0, -1)] {
      corner = distances.neighbor(body, next.corner, dx, dy) else continue
      if distances.values[corner] != unreached { continue }
      wave.push(Arrival { corner, distance: distances.estimate(body, corner) }, is_nearer)
    }
  }

  distances
}

pub fn Distances.place_of(self, corner: Int) -> Vec2 {
  vec2(F32(corner % @columns), F32(corner / @columns))
}

data Arrival { corner: Int, distance: F32 }

fn is_nearer(a: Arrival, b: Arrival) -> Bool { a.distance < b.distance }

fn Distances.in_sight_of(self, body: Body, collar: Vec2) -> List<Arrival> {
  var seen = List<Arrival>()
  if not body.covers(collar) { return seen }
  for y in cell_of(collar.y) - head_start..=cell_of(collar.y) + head_start {
    for x in cell_of(collar.x) - head_start..=cell_of(collar.x) + head_start {
      at = vec2(F32(x), F32(y))
      if body.has_cell(x, y) and body.connects(collar, at) {
        seen.push(Arrival { corner: y * @columns + x, distance: (at - collar).length() })
      }
    }
  }

  seen
}

// The next corner in a direction, if the body lies on at least one side of the way there.
fn Distances.neighbor(self, body: Body, corner: Int, dx: Int, dy: Int) -> Int? {
  (x, y) = (corner % @columns + min(dx, 0), corner / @columns + min(dy, 0))
  if not body.has_cell(x, y) and not body.has_cell(x - dy.abs(), y - dx.abs()) { return none }
  corner + dy * @columns + dx
}

// When a straight wave would get to a corner, given when it got to the neighbors.
fn Distances.estimate(self, body: Body, corner: Int) -> F32 {
  across = min(@beside(body, corner, -1, 0), @beside(body, corner, 1, 0))
  down = min(@beside(body, corner, 0, -1), @beside(body, corner, 0, 1))
  lag = (across - down).abs()
  if lag >= 1 { min(across, down) + 1 } else { (across + down + (2 - lag * lag).sqrt()) / 2 }
}

fn Distances.beside(self, body: Body, corner: Int, dx: Int, dy: Int) -> F32 {
  if @neighbor(body, corner, dx, dy) is some(next) { @values[next] } else { unreached }
}
