// The lines of equal distance from the collar, which the rows follow. They're traced by marching
// squares.
import shading { Vec2 }
import ../rules/pieces { Link }
import ./body { Body, cell_of }
import ./distances { Distances, unreached }
import ./line { Line }
import ./strips { number_strips }

// `behind` and `ahead` are the numbers of the strips on either side of the line.
pub data Contour { line: Line, behind: Int, ahead: Int }

// The lines of each row. The first row is at the distance `first`, and the others are `spacing`
// apart. Each line runs so that the perpendicular of its heading points away from the collar.
pub fn trace_rows(body: Body, collar: Vec2, first: F32, spacing: F32) -> List<List<Contour>> {
  distances = Distances(body, collar)
  strips = number_strips(body, distances, first, spacing)
  var rows = List<List<Contour>>()
  for row, links in links_by_row(body, distances, first, spacing) {
    level = first + F32(row) * spacing
    rows.push(pieces.join(links).map(piece => {
      points = piece.places.map(side => crossing(distances, side, level))
      line = Line(if piece.start() == piece.end() { open_at_front(points) } else { points })
      (near, far) = corners_of(distances, piece.start())
      Contour { line, behind: strips[near], ahead: strips[far] }
    }))
  }

  rows
}

fn links_by_row(body: Body, distances: Distances, first: F32, spacing: F32) -> List<List<Link>> {
  var rows = List<List<Link>>()
  columns = distances.columns
  for corner, distance in distances.values {
    if distance == unreached or not body.has_cell(corner % columns, corner / columns) { continue }
    corners = [corner, corner + 1, corner + 1 + columns, corner + columns]
    last_rows =
      corners.map(each_corner => cell_of((distances.values[each_corner] - first) / spacing))
    for row in max((last_rows.min() else 0) + 1, 0)..=(last_rows.max() else 0) {
      while rows.size <= row { rows.push([]) }
      is_beyond = last_rows.map(last => last >= row)
      rows[row].append(links_across(corners, is_beyond, distances.values.size))
    }
  }

  rows
}

// Going clockwise round a cell, each stretch of corners that are short of the row is cut off by one
// link. A side is numbered by its near corner and its far one, so both of its cells agree.
fn links_across(corners: [Int], is_beyond: [Bool], corner_count: Int) -> List<Link> {
  var links = List<Link>()
  for before in 0..4 {
    first = (before + 1) % 4
    if not is_beyond[before] or is_beyond[first] { continue }
    var last = first
    while not is_beyond[(last + 1) % 4] { last = (last + 1) % 4 }
    links.push(Link {
      from: corners[first] * corner_count + corners[before],
      to: corners[last] * corner_count + corners[(last + 1) % 4],
    })
  }

  links
}

// The near corner of a cell's side, and its far one.
fn corners_of(distances: Distances, side: Int) -> (Int, Int) {
  (side / distances.values.size, side % distances.values.size)
}

// The point on a cell's side whose distance is `level`.
fn crossing(distances: Distances, side: Int, level: F32) -> Vec2 {
  (near, far) = corners_of(distances, side)
  share = (level - distances.values[near]) / (distances.values[far] - distances.values[near])
  distances.place_of(near).mix(distances.place_of(far), share.clamp(0, 1))
}

// A cardigan opens down the front, so a row that rings the collar starts and ends below it.
fn open_at_front(ring: [Vec2]) -> List<Vec2> {
  var lowest = 0
  for index, point in ring {
    if point.y > ring[lowest].y { lowest = index }
  }

  List.filled_by(ring.size, index => ring[(lowest + index) % (ring.size - 1)])
}
