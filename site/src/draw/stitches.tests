import shading { vec2 }
import ../fit/body { Body, Dab }
import ../fit/pattern { Pattern }
import ../play/basket { Basket }

// A scarf that's three stitches wide and eight rows long.
fn scarf() -> Knitter {
  var body = Body(80, 40), basket = Basket(vec2(0, 0), 0)
  body.paint(Dab { at: vec2(10, 20), radius: 8 }, Dab { at: vec2(56, 20), radius: 8 })
  var knitter = Knitter(body, Pattern(body, Dab { at: vec2(10, 20), radius: 13 }, :plump))
  while not knitter.is_done() { knitter.step(0.1, body, edit basket) }
  knitter
}

test "a loop has two legs, with a bump if it's purled and two more strands if it's on an edge" {
  knitter = scarf()
  rows = knitter.knitting.rows
  counts = List.filled_by(rows.size, number => strands_of(knitter, number, rows[number]).size)
  expect counts == [15, 9, 6, 6, 6, 6, 9, 9, 6]
}

test "a stitch's legs open away from the collar" {
  knitter = scarf()
  for legs in strands_of(knitter, 3, knitter.knitting.rows[3]).chunks(2) {
    expect legs.all(leg => leg.to.x > leg.from.x + 4)
    expect (legs[0].from - legs[1].from).length() < 1 and (legs[0].to - legs[1].to).length() > 4
  }
}
