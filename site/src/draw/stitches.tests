import shading { vec2 }
import ../fit/body { Body, Dab, cell_of }
import ../fit/gauge { Gauge }
import ../play/show { Show }
import ../play/world { World }
import ../testing/cardigans { knitted, scarf }
import ../testing/sheets { dress }

test "a loop has two legs, with a bump if it's purled and two more strands if it's on an edge" {
  (knitter, body) = scarf()
  rows = knitter.knitting.rows
  counts = List.filled_by(rows.size, number => strands_of(knitter, body, number, rows[number]).size)
  expect counts == [15, 9, 6, 6, 6, 6, 9, 9, 6]
}

test "a stitch's legs open away from the collar" {
  (knitter, body) = scarf()
  for legs in strands_of(knitter, body, 3, knitter.knitting.rows[3]).chunks(2) {
    expect legs.all(leg => leg.to.x > leg.from.x + 4)
    expect (legs[0].from - legs[1].from).length() < 1 and (legs[0].to - legs[1].to).length() > 4
  }
}

fn all_strands(knitter: Knitter, body: Body) -> List<Strand> {
  rows = knitter.knitting.rows
  List
    .filled_by(rows.size, number => strands_of(knitter, body, number, rows[number]))
    .flat_map(strands => strands)
}

fn depth_at(body: Body, at: Vec2) -> F32 { body.depths[cell_of(at.y) * body.width + cell_of(at.x)] }

test "no stitch sticks out from the left of the opening octopus's head" {
  var world = World(:wide, 0)
  _ = Show.opening(edit world)
  dress(edit world)
  strands = all_strands(world.outfit.worn() else panic("it's bare"), world.drawing.body)
  on_left = strands.filter(strand => 120 < strand.to.x < 150 and 35 < strand.to.y < 72)
  expect on_left.size > 30
  for strand in on_left { expect depth_at(world.drawing.body, strand.to) > -1 }
}

test "nor from any round head, wherever its last row falls" (eighths: u8, gauge: Gauge) {
  var body = Body(140, 140)
  body.paint_stroke([Dab { at: vec2(70, 70), radius: 30 + F32(eighths) / 8 }])
  knitter = knitted(body, Dab { at: vec2(70.5, 70.5), radius: 18 }, gauge)
  for strand in all_strands(knitter, body) { expect depth_at(body, strand.to) > -1.5 }
}
