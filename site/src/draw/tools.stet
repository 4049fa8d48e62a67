// The needles, and the yarn that runs to them from their balls.
import gpu
import graphics { RenderPass }
import math { pi }
import shading { Quad, Rgb, Rgba, Vec2, direction, sin, srgb }
import ../play/leftovers { Yarn }
import ../play/needles { Needles }
import ./shapes { cover, distance_to_segment, inside, roundness, shadow, shadow_way }
import ./wool { lit_yarn }

const steel = srgb(0xaab4bf)
const knob = srgb(0x8a4a22)
const thread_radius: F32 = 0.75
const thread_parts = 20

// A straight part of a thread. `start` is how much yarn lies between it and the end that's in the
// ball.
data Thread { from: Vec2, to: Vec2, start: F32, yarn: Yarn }

data Needle { tip: Vec2, end: Vec2 }

pub fn draw_threads(edit pass: RenderPass, pairs: [Needles], time: F32, blur: F32) {
  threads = gpu.Buffer.of(pairs.flat_map(pair => thread_of(pair, time)))
  pass.draw_quads(
    threads,
    :alpha,
    part => Quad.stroke(part.from, part.to, thread_radius + blur),
    (pixel, part) => {
      (offset, way) = (pixel.position_2d() - part.from, (part.to - part.from).normalize_or_zero())
      across = offset.dot(way.perpendicular()) / thread_radius
      twist = (part.start + offset.dot(way)) * 0.7 + across * 0.6
      lit_yarn(part.yarn, twist, way.perpendicular() * across).with_alpha(
        inside(distance_to_segment(pixel.position_2d(), part.from, part.to) - thread_radius, blur)
      )
    },
  )
}

// The yarn lies in loose waves, which travel toward the needles as it's pulled.
fn thread_of(pair: Needles, time: F32) -> List<Thread> {
  span = pair.at - pair.ball.at
  aside = span.perpendicular().normalize_or_zero() * min(span.length() * 0.12, 14)
  var parts = List<Thread>(), from = pair.ball.at, start = F32(pair.ball.length) * 0.3
  for part in 1..=thread_parts {
    share = F32(part) / thread_parts
    wave = sin(share * pi) * sin(share * 7 - time * 2.5 + F32(pair.ball_number))
    to = pair.ball.at + span * share + aside * wave
    parts.push(Thread { from, to, start, yarn: pair.ball.yarn })
    start += (to - from).length()
    from = to
  }

  parts
}

pub fn draw_needles(edit pass: RenderPass, pairs: [Needles], time: F32, blur: F32) {
  needles = pairs.flat_map(pair => [F32(-1), 1].map(side => needle_of(pair, side, time)))
  pass.draw_quads(
    gpu.Buffer.of(needles),
    :premultiplied,
    needle => Quad.stroke(needle.tip, needle.end, 7),
    (pixel, needle) => needle.color_at(pixel.position_2d(), blur),
  )
}

// The two needles cross at the stitch, and take turns to poke through it.
fn needle_of(pair: Needles, side: F32, time: F32) -> Needle {
  beat = time * 17 + F32(pair.latest.sleeve) * 2 + side * 1.5
  way = pair.facing.rotate(direction(side * (0.95 + 0.09 * sin(beat + 1))))
  tip = pair.at - way * (5 + 1.6 * sin(beat))
  Needle { tip, end: tip + way * 31 }
}

fn Needle.color_at(self, at: Vec2, blur: F32) -> Rgba {
  under = shadow(distance_to_segment(at, @tip + shadow_way, @end + shadow_way * 4) - 0.6, 1.4, 0.35)
  (from_core, radius) =
    (distance_to_segment(at, @tip, @end), min(0.2 + (at - @tip).length() * 0.2, 1))
  glint = inside(distance_to_segment(at + shadow_way * 0.35, @tip, @end) - 0.12, 0.5)
  shaft =
    cover(under, steel * (roundness(from_core / radius) + glint), inside(from_core - radius, blur))
  on_knob = inside((at - @end).length() - 2.1, blur)
  cover(shaft, knob * 1.4 * roundness((at - @end + shadow_way * 0.6).length() / 2.6), on_knob)
}
