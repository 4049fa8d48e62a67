// Small formulas that the shaders share.
import shading { Rgb, Rgba, Vec2, black, saturate, smoothstep, sqrt, vec2 }

// The light comes from the top left, so shadows fall this way.
pub const shadow_way = vec2(0.5, 0.86)

// How much of a pixel is inside a shape, given how far outside its middle is. `blur` is the pixel's
// size.
pub fn inside(distance: F32, blur: F32) -> F32 { saturate(0.5 - distance / blur) }

pub fn distance_to_segment(at: Vec2, from: Vec2, to: Vec2) -> F32 {
  span = to - from
  (at - from - span * saturate((at - from).dot(span) / max(span.length_squared(), 0.0001))).length()
}

// `offset` is from the box's middle. The distance is negative inside it.
pub fn distance_to_box(offset: Vec2, half_size: Vec2) -> F32 {
  beyond = offset.abs() - half_size
  beyond.max(Vec2.zero()).length() + min(max(beyond.x, beyond.y), 0)
}

// These two give premultiplied colors, so that a shader can build a thing up in layers.
pub fn shadow(distance: F32, softness: F32, strength: F32) -> Rgba {
  black.with_alpha(smoothstep(softness, -softness, distance) * strength)
}

pub fn cover(under: Rgba, color: Rgb, amount: F32) -> Rgba { under.mix(color.opaque(), amount) }

// How bright a round thing is, at this fraction of the way from its middle to its edge.
pub fn roundness(out: F32) -> F32 { 0.2 + 0.8 * sqrt(saturate(1 - out * out)) }
