// The eyes, the cheeks and the mouth. Lengths here are fractions of the face's radius.
import gpu
import graphics { RenderPass }
import shading {
  Quad, Rgba, Vec2, abs, fract, mix, sin, smoothstep, srgb, transparent, vec2, white,
}
import ../play/face { Face }
import ./shapes { cover, inside }

const ink = srgb(0x33222b)
const chilly = srgb(0x86a9e0)
const rosy = srgb(0xee4f63)

pub fn draw(edit pass: RenderPass, face: Face, time: F32, blur: F32) {
  if face.radius < 1 { return }
  openness = smoothstep(0.005, 0.025, abs(fract(time / 4.3) - 0.9))
  fine_blur = blur / face.radius
  pass.draw_quads(
    gpu.Buffer.of([face]),
    :premultiplied,
    shown => Quad.square(shown.at, shown.radius),
    (pixel, shown) => {
      at = pixel.uv * 2 - 1
      var color = mouth(cheeks(at, shown.warmth), at - vec2(0, 0.42), shown.warmth, time, fine_blur)

      // The eyes that a child draws never match.
      color = eye(color, at - vec2(-0.37, -0.2), 0.29, shown.gaze, openness, fine_blur)
      eye(color, at - vec2(0.35, -0.24), 0.35, shown.gaze, openness, fine_blur)
    },
  )
}

fn cheeks(at: Vec2, warmth: F32) -> Rgba {
  flush = smoothstep(0.24, 0.06, vec2(abs(at.x) - 0.64, at.y - 0.28).length())
  cover(transparent, chilly.mix(rosy, smoothstep(0, 0.5, warmth)), flush * 0.8)
}

// A cold mouth is a trembling line. A warm one curves up, and at last opens in a grin.
fn mouth(under: Rgba, at: Vec2, warmth: F32, time: F32, blur: F32) -> Rgba {
  x = at.x.clamp(-0.33, 0.33)
  arch = 1 - x * x / 0.109
  tremble = sin(x * 26 + time * 14) * 0.035 * smoothstep(0.25, 0, warmth)
  grin = smoothstep(0.75, 1, warmth)
  upper = mix(-0.05, 0.17, smoothstep(0, 0.6, warmth)) * arch * (1 - grin * 0.75)
    - 0.08 * warmth
    + tremble
  distance = (at - vec2(x, max(min(at.y, upper + 0.3 * grin * arch), upper))).length()
  tongue = inside(max((at - vec2(0, 0.3)).length() - 0.19, distance - 0.005), blur) * grin
  cover(cover(under, ink, inside(distance - 0.04, blur)), rosy, tongue)
}

fn eye(under: Rgba, at: Vec2, radius: F32, gaze: Vec2, openness: F32, blur: F32) -> Rgba {
  distance = (at / vec2(1, max(openness, 0.12))).length() - radius
  from_pupil = at - gaze * (radius * 0.45)
  pupil = inside(from_pupil.length() - radius * 0.5, blur)
  glint = inside((from_pupil + radius * 0.18).length() - radius * 0.14, blur)
  ball = white.mix(ink, max(pupil - glint, 1 - openness))
  cover(cover(under, ink, inside(distance - 0.04, blur)), ball, inside(distance, blur))
}
