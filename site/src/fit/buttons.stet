// Where the buttons go. They run down from the collar, and veer to stay on the body.
import shading { Vec2, direction, vec2 }
import ./body { Body }
import ./pattern { Pattern }

const most_buttons = 6
const spacing: F32 = 12

// A button needs this much body all round it, so that none ends up on a thin sleeve.
const room: F32 = 9

// `row` is the one that it's sewn to.
pub data Button { at: Vec2, row: Int }

pub fn place_buttons(body: Body, pattern: Pattern) -> List<Button> {
  var buttons = List<Button>(), at = pattern.collar.at, heading = vec2(0, 1)
  var stride = pattern.collar.radius + pattern.gauge.row_height() * 2.2
  while buttons.size < most_buttons {
    heading = veer(body, at, heading, stride) else break
    at += heading * stride
    buttons.push(Button { at, row: row_under(pattern, at) else break })
    stride = spacing
  }

  buttons
}

// The smallest turn that leads somewhere roomy. It never leads upward, so the line can't curl back.
fn veer(body: Body, from: Vec2, heading: Vec2, stride: F32) -> Vec2? {
  for turn in [F32(0), -0.25, 0.25, -0.5, 0.5, -0.75, 0.75, -1, 1] {
    way = heading.rotate(direction(turn))
    if way.y > 0 and body.share_covered(from + way * stride, room) == 1 { return way }
  }

  none
}

fn row_under(pattern: Pattern, at: Vec2) -> Int? {
  reach = pattern.gauge.stitch_width * 0.8
  pattern.rows.find_last_where(row => row.any(stitch => (stitch.at - at).length() < reach))
}
