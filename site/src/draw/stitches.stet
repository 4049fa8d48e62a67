// Turns rows of knitting into strands. The pattern says where a stitch lies, but it's the knitting
// that says whether it has been made, from which ball, and what became of it.
import shading { Vec2, random }
import ../fit/body { Body }
import ../fit/pattern { Planned }
import ../play/knitter { Knitter }
import ../play/leftovers { Yarn }
import ../rules/row { Row }
import ./wool { Strand }

// A loop reaches this many rows ahead of its middle, and about as far behind.
const reach: F32 = 0.9

// The strands that a row adds, including those that finish off the row below.
pub fn strands_of(knitter: Knitter, body: Body, number: Int, row: Row) -> List<Strand> {
  var strands = List<Strand>()
  for index, stitch in row.stitches {
    made = Loop(knitter, body, number, index, stitch.ball)
    made.add_legs(edit strands)
    if made.planned.is_purl { made.add_bump(edit strands) }
    if number == 0 { made.add_edge(edit strands, -0.6, made.born) }
  }

  for index, fate in row.below {
    if fate != :finished_off { continue }
    made =
      Loop(knitter, body, number - 1, index, knitter.knitting.rows[number - 1].stitches[index].ball)
    made.add_edge(edit strands, 0.52, F32(number + 1) + made.planned.when / 2)
  }

  strands
}

// `ahead` reaches from the loop to the next row.
data Loop { planned: Planned, ahead: Vec2, radius: F32, yarn: Yarn, born: F32 }

fn Loop.new(knitter: Knitter, body: Body, row: Int, index: Int, ball: Int) -> Loop {
  (planned, gauge) = (knitter.pattern.rows[row][index], knitter.pattern.gauge)
  ahead = planned.across.perpendicular().normalize_or_zero() * gauge.row_height()

  // A row that grazes the body's rim would stick out, so its loops are squashed toward their feet.
  room = rows_of_room(body, planned.at, ahead)
  is_tucked = room < reach and not knitter.pattern.row(row + 1).any(next => next.move.holds(index))
  height = if is_tucked { (reach + room) / (2 * reach) } else { 1 }

  // Dye never takes quite evenly.
  dye = 0.94 + 0.16 * random(row * 1009 + index)
  Loop {
    planned: Planned {
      ..planned,
      at: planned.at - ahead * (reach * (1 - height)),
      rise: planned.rise * height,
    },
    ahead: ahead * height,
    radius: gauge.stitch_width * 0.1 + planned.across.length() * 0.29,
    yarn: knitter.yarns[ball].dimmed(dye),
    born: F32(row) + planned.when,
  }
}

// How far the body goes on ahead of a place, up to a loop's reach.
fn rows_of_room(body: Body, at: Vec2, ahead: Vec2) -> F32 {
  for step in 0..8 {
    if not body.covers(at + ahead * (reach * F32(step + 1) / 8)) { return reach * F32(step) / 8 }
  }

  reach
}

fn Loop.strand(self, from: Vec2, to: Vec2, bow: F32) -> Strand {
  Strand { from, to, bow: bow * @radius, radius: @radius, yarn: @yarn, born: @born }
}

// From the front, a stitch is a V that comes out of the loop below, and leans as its column does.
fn Loop.add_legs(self, edit strands: List<Strand>) {
  foot = @planned.at - @planned.rise * 0.8
  head = @planned.at + @ahead.mix(@planned.rise, 0.6) * 0.8
  yarn = @yarn.dimmed(if @planned.is_purl { 0.6 } else { 1 })
  for side in [F32(-1), 1] {
    out = @planned.across * side
    strands.push(Strand {
      ..@strand(foot + out * 0.04, head + out * 0.9, -side * 0.14),
      yarn,
      dive: 0.5,
    })
  }
}

// A purl has the head of its loop in front, which leaves its legs in the shade.
fn Loop.add_bump(self, edit strands: List<Strand>) {
  middle = @planned.at - @ahead * 0.3
  strands.push(@strand(middle - @planned.across * 1.02, middle + @planned.across * 1.02, 0.45))
}

// Where loops are cast on or finished off, each lies on its side in the next, which makes a chain.
fn Loop.add_edge(self, edit strands: List<Strand>, rows_ahead: F32, born: F32) {
  middle = @planned.at + @ahead * rows_ahead
  (foot, head) = (middle - @planned.across * 1.25, middle + @planned.across * 1.25)
  for side in [F32(-1), 1] {
    leg = @strand(foot + @ahead * (side * 0.04), head + @ahead * (side * 0.36), side * 0.2)
    strands.push(Strand { ..leg, radius: @radius * 0.8, born })
  }
}
