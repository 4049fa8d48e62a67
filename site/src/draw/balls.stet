// The balls of yarn, and the wicker basket that they come from.
import gpu
import graphics { RenderPass }
import math { pi }
import shading {
  Quad, Rgb, Rgba, Vec2, Vec3, abs, direction, floor, mix, saturate, sin, smoothstep, sqrt, srgb,
  vec2, vec3,
}
import ../play/basket { basket_radius }
import ../play/leftovers { Leftover }
import ./shapes { cover, inside, shadow, shadow_way }

const wicker = srgb(0xd9a866)

// The width of one turn of yarn on a ball, in cells.
const turn_width: F32 = 1.35

pub fn draw_basket(edit pass: RenderPass, center: Vec2, blur: F32) {
  pass.draw_quads(
    gpu.Buffer.of([center]),
    :premultiplied,
    at => Quad.square(at, basket_radius + 12),
    (pixel, at) => {
      offset = pixel.position_2d() - at
      under = shadow((offset - shadow_way * 4).length() - basket_radius, 5, 0.65)
      cover(under, wicker * wicker_light(offset), inside(offset.length() - basket_radius, blur))
    },
  )
}

// Rings of cane go over and under the spokes, and the rim is a twisted rope.
fn wicker_light(offset: Vec2) -> F32 {
  (out, angle) = (offset.length(), offset.y.atan2(offset.x))
  facing = offset.dot(shadow_way) / basket_radius
  rim = (out - basket_radius + 2.6) / 2.6
  if rim > -1 {
    twist = sqrt(abs(sin(angle * 22 + rim * 1.6)))
    return sqrt(saturate(1.1 - rim * rim)) * (0.35 + 0.65 * twist) * (1 - 0.3 * rim * facing)
  }

  ring = out / 2.2
  weave = sqrt(abs(sin(ring * pi))) * (0.65 + 0.35 * sin(angle * 13 + floor(ring) * pi))
  (0.08 + 0.5 * weave) * (0.7 + 0.5 * facing)
}

// A ball that's in the air looks larger, and its shadow falls farther off.
pub fn draw(edit pass: RenderPass, balls: [Leftover], blur: F32) {
  pass.draw_quads(
    gpu.Buffer.of(balls),
    :premultiplied,
    ball => Quad.square(ball.at, ball.radius * 1.7 + ball.lift * 16),
    (pixel, ball) => ball_color(ball, pixel.position_2d() - ball.at, blur),
  )
}

fn ball_color(ball: Leftover, offset: Vec2, blur: F32) -> Rgba {
  radius = max(ball.radius, 0.01) * (1 + 0.35 * ball.lift)
  fall = shadow_way * (radius * 0.25 + ball.lift * 11)
  under =
    shadow((offset - fall).length() - ball.radius * 0.95, radius * 0.35, 0.5 - 0.25 * ball.lift)
  if offset.length() > radius + blur { return under }

  flat = offset / radius
  height = sqrt(saturate(1 - flat.length_squared()))
  light = 0.36 + 0.72 * height - 0.3 * flat.dot(shadow_way)
  color = winding(ball, rolled(Vec3.of(flat, height), ball.turn))
  cover(under, color * light, inside(offset.length() - radius, blur))
}

fn rolled(point: Vec3, turn: F32) -> Vec3 {
  spun = point.xy().rotate(direction(turn * 0.6))
  tipped = vec2(spun.y, point.z).rotate(direction(turn))
  vec3(spun.x, tipped.x, tipped.y)
}

// A ball is wound in bands of parallel turns, each round a different axis. Going from the top band
// down, the first that's wide enough to cover this point is the one that shows.
fn winding(ball: Leftover, point: Vec3) -> Rgb {
  var shade: F32 = 1, half_width: F32 = 0.3, turns: F32 = 0, around: F32 = 0
  for axis in [vec3(1, 0, 0), vec3(0.36, 0.93, 0), vec3(-0.3, 0.42, 0.86), vec3(0.6, -0.6, 0.53)] {
    beyond = abs(point.dot(axis)) - half_width
    turns = beyond * ball.radius / turn_width
    around = point.cross(axis).dot(vec3(1, 1, 1)) * ball.radius
    if beyond < 0 { break }
    shade *= mix(0.45, 0.96, smoothstep(0, 0.16, beyond))
    half_width += 0.1
  }

  ply = sin(around * 3 + turns * 5)
  ridge = 0.5 + 0.55 * sqrt(abs(sin(turns * pi))) + 0.06 * ply
  ball.yarn.color.mix(ball.yarn.second_ply, smoothstep(0.2, 0.6, ply)) * (shade * ridge)
}
