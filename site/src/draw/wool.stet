// How wool looks. The whole cardigan is made of short, plump strands of it.
import gpu
import graphics { RenderPass }
import math { pi }
import shading { Quad, Rgb, Rgba, Vec2, abs, mix, noise, saturate, sin, smoothstep, sqrt, vec2 }
import ../play/dance { Dance }
import ../play/leftovers { Yarn }
import ./shapes { cover, inside, shadow, shadow_way }

// A strand's middle is pushed to one side by `bow`, and its far end darkens by `dive` as it goes
// behind the fabric. It appears when `born` rows have been knitted.
pub data Strand {
  from: Vec2,
  to: Vec2,
  bow: F32,
  radius: F32,
  yarn: Yarn,
  born: F32,
  dive: F32 = 0,
}

// A strand takes this much of a row to swell to its full size.
const swelling: F32 = 0.08

// The shade between the stitches and under the garment's edge. It's drawn before any of the
// strands.
pub fn draw_shade(edit pass: RenderPass, strands: gpu.Buffer<Strand>, progress: F32, dance: Dance) {
  pass.draw_quads(
    strands,
    :alpha,
    strand => {
      quad = strand.quad(progress, dance)
      Quad {
        ..quad,
        center: quad.center + shadow_way * strand.radius * 0.35,
        down: quad.down * 1.15,
      }
    },
    (pixel, strand) => {
      (strand.yarn.color * 0.1).with_alpha(smoothstep(0.5, 0.12, (pixel.uv - 0.5).length()) * 0.9)
    },
  )
}

pub fn draw_strands(
  edit pass: RenderPass,
  strands: gpu.Buffer<Strand>,
  progress: F32,
  dance: Dance,
  blur: F32,
) {
  pass.draw_quads(
    strands,
    :premultiplied,
    strand => strand.quad(progress, dance),
    (pixel, strand) => strand.color_at(pixel.uv, blur),
  )
}

fn Strand.half_length(self) -> F32 { (@to - @from).length() / 2 }

// Half the size of the strand's quad, which leaves room for its shadow.
fn Strand.reach(self) -> Vec2 { vec2(@half_length() * 1.35, @radius * 1.5 + abs(@bow)) }

fn Strand.quad(self, progress: F32, dance: Dance) -> Quad {
  reach = @reach() * smoothstep(0, swelling, progress - @born)
  (from, to) = (dance.moved(@from), dance.moved(@to))
  way = (to - from).normalize_or_zero()
  Quad { center: from.mix(to, 0.5), across: way * reach.x, down: way.perpendicular() * reach.y }
}

fn Strand.color_at(self, uv: Vec2, blur: F32) -> Rgba {
  // These both run from -1 to 1 over the strand itself.
  offset = (uv * 2 - 1) * @reach()
  along = offset.x / max(@half_length(), 0.001)
  across = (offset.y - @bow * (1 - along * along)) / @radius

  // Fibers are too fine to draw until the viewer comes close.
  twist = offset.x / @radius * 0.8 + across * 0.9 + @from.x
  fibers =
    (noise(vec2(twist * 7, across * 1.2 + @from.y)) - 0.5) * smoothstep(0.3, 0.08, blur / @radius)
  from_core = sqrt(abs(along).powi(3) + across * across)
  way = (@to - @from).normalize_or_zero()
  slope = way * (along * abs(along)) + way.perpendicular() * across

  color =
    lit_yarn(@yarn, twist, slope) * (1 + fibers * 0.45) * (1 - @dive * smoothstep(0.1, 1, along))
  cover(
    shadow(from_core - 1.08, 0.36, 0.5),
    color,
    inside((from_core - 1 - fibers * 0.12) * @radius, blur),
  )
}

// The plies take turns on top, changing over at each whole number of `twist`. `slope` points down
// the strand's side, and its length goes from 0 on top to 1 at the edge.
pub fn lit_yarn(yarn: Yarn, twist: F32, slope: Vec2) -> Rgb {
  ply = sin(twist * pi)
  height = sqrt(saturate(1 - slope.length_squared()))
  light = (0.36 + 0.76 * height - 0.26 * slope.dot(shadow_way)) * mix(0.74, 1.04, sqrt(abs(ply)))
  yarn.color.mix(yarn.second_ply, smoothstep(0.2, 0.6, ply)) * light + 0.025 * height.powi(4)
}
