// The cardigan's wooden buttons.
import gpu
import graphics { RenderPass }
import shading { Quad, Rgba, Vec2, abs, noise, smoothstep, srgb, vec2 }
import ../fit/buttons { Button }
import ../play/dance { Dance }
import ./shapes { cover, inside, shadow, shadow_way }

const wood = srgb(0xc98a45)
const thread = srgb(0xfff4dc)
const radius: F32 = 4.2

// A quad reaches this many radii from its button's middle, to leave room for the shadow.
const reach: F32 = 1.6

// A button pops on once the needles are a couple of rows past it.
pub fn draw(edit pass: RenderPass, buttons: [Button], progress: F32, dance: Dance, blur: F32) {
  quads = buttons.map(
    button => Quad.square(
      dance.moved(button.at),
      radius * reach * smoothstep(2, 2.4, progress - F32(button.row)),
    )
  )
  pass.draw_quads(
    gpu.Buffer.of(quads),
    :premultiplied,
    quad => quad,
    (pixel, _) => color_at((pixel.uv * 2 - 1) * reach, blur / radius),
  )
}

fn color_at(at: Vec2, blur: F32) -> Rgba {
  (out, facing) = (at.length(), at.dot(shadow_way))

  // The rim is raised and the middle is dished, so they're lit from opposite sides.
  light = if out > 0.7 {
    1.05 - facing * 0.4 - smoothstep(0.85, 1, out) * 0.4
  } else {
    0.7 + facing * 0.4
  }

  grain = 0.85 + 0.3 * noise(at * vec2(1.2, 9))
  disc = cover(
    shadow((at - shadow_way * 0.2).length() - 1, 0.3, 0.75),
    wood * (light * grain),
    inside(out - 1, blur),
  )
  drilled = cover(disc, wood * 0.08, inside((at.abs() - 0.24).length() - 0.13, blur))
  cover(drilled, thread, inside(max(abs(abs(at.x) - abs(at.y)) - 0.08, out - 0.36), blur))
}
