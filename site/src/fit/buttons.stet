// Where the buttons go. They run down from the collar in a straight line.
import shading { Vec2, direction, vec2 }
import ./body { Body }
import ./pattern { Pattern }

const down = vec2(0, 1)
const most_buttons = 6
const spacing: F32 = 12

// A button needs this much body all round it, so that none ends up on a thin sleeve.
const room: F32 = 9

// `row` is the one that it's sewn to.
pub data Button { at: Vec2, row: Int }

// The line leans as little as it can while having room for three.
pub fn place_buttons(body: Body, pattern: Pattern) -> List<Button> {
  for lean in [F32(0), -0.2, 0.2, -0.4, 0.4, -0.6, 0.6, -0.8, 0.8] {
    buttons = buttons_along(body, pattern, down.rotate(direction(lean)))
    if buttons.size >= 3 { return buttons }
  }

  buttons_along(body, pattern, down)
}

fn buttons_along(body: Body, pattern: Pattern, way: Vec2) -> List<Button> {
  var buttons = List<Button>()
  var at = pattern.collar.at + way * (pattern.collar.radius + pattern.gauge.row_height() * 2.2)
  while buttons.size < most_buttons and body.share_covered(at, room) == 1 {
    buttons.push(Button { at, row: row_under(pattern, at) else break })
    at += way * spacing
  }

  buttons
}

fn row_under(pattern: Pattern, at: Vec2) -> Int? {
  reach = pattern.gauge.stitch_width * 0.8
  pattern.rows.find_last_where(row => row.any(stitch => (stitch.at - at).length() < reach))
}
