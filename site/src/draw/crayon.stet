// The crayon that's doing the drawing.
import gpu
import graphics { RenderPass }
import shading { Quad, Rgb, Vec2, abs, sin, vec2, white }
import ./shapes { cover, distance_to_segment, inside, roundness, shadow, shadow_way }

const length: F32 = 62
const radius: F32 = 6

// It leans as it would in a right hand.
const lean = vec2(0.6, -0.8)

pub fn draw(edit pass: RenderPass, tip: Vec2, wax: Rgb, blur: F32) {
  pass.draw_quads(
    gpu.Buffer.of([tip]),
    :premultiplied,
    at => Quad.stroke(at, at + lean * length, 36),
    (pixel, at) => {
      offset = pixel.position_2d() - at
      (along, across) = (offset.dot(lean), offset.dot(lean.perpendicular()))
      half_width = min(2 + along * 0.3, radius)
      outside = max(abs(across) - half_width, abs(along - length / 2) - length / 2)
      under = shadow(
        distance_to_segment(offset, lean * 4, lean * (length - 4) + shadow_way * 22) - 3.5,
        3.5,
        0.3,
      )
      cover(
        under,
        wrapped(wax, along, across) * roundness((across + 1) / (max(half_width, 1) + 1.2)),
        inside(outside, blur),
      )
    },
  )
}

// The paper wrapper is paler than the wax, and has a wavy band at each end.
fn wrapped(wax: Rgb, along: F32, across: F32) -> Rgb {
  from_middle = abs(along - 38)
  if from_middle > 20 { return wax * wax }
  wax
    .mix(white, 0.2)
    .mix(wax * 0.1, inside(abs(from_middle - 15 + sin(across * 1.1) * 0.6) - 1.3, 0.4))
}
