// The rows cut a body into strips. One line leads to another just if a strip lies between them,
// however crooked the way is.
import ./body { Body, cell_of }
import ./distances { Distances, unreached }

const no_strip = -1

// Gives each corner the number of the strip that it's in. The first row is at the distance `first`,
// and the others are `spacing` apart.
pub fn number_strips(body: Body, distances: Distances, first: F32, spacing: F32) -> List<Int> {
  columns = distances.columns
  last_rows = distances.values.map(distance => cell_of((distance - first) / spacing))
  var strips = List.filled(last_rows.size, no_strip), edge = List<Int>()
  for start, distance in distances.values {
    if distance == unreached or strips[start] != no_strip { continue }
    strips[start] = start
    edge.push(start)
    while edge.pop() is some(corner) {
      (x, y) = (corner % columns, corner / columns)
      for cell in 0..4 {
        (left, top) = (x - cell % 2, y - cell / 2)
        if not body.has_cell(left, top) { continue }
        for other in 0..4 {
          next = (top + other / 2) * columns + left + other % 2
          if strips[next] != no_strip or last_rows[next] != last_rows[start] { continue }
          strips[next] = start
          edge.push(next)
        }
      }
    }
  }

  strips
}
