// The tablecloth, the sheet of paper, and the creature in wax crayon.
import graphics { Grid, RenderPass }
import shading { Rgb, Vec2, mix, noise, sin, smoothstep, srgb, vec2 }
import ../play/dance { Dance }
import ./shapes { distance_to_box, inside, shadow_way }

const cloth = srgb(0x2f5560)
const paper = srgb(0xfaf3e3)

pub fn draw(edit pass: RenderPass, depths: Grid<F32>, crayon: Rgb, dance: Dance, blur: F32) {
  sheet = vec2(F32(depths.width), F32(depths.height))
  pass.fill(pixel => {
    at = pixel.position_2d()
    source = dance.source_of(at)
    on_sheet = inside(distance_to_box(at - sheet / 2, sheet / 2), blur)
    beyond_edge = distance_to_box(source - sheet / 2, sheet / 2)
    from_sheet = inside(beyond_edge, blur)
    if on_sheet == 0 and from_sheet == 0 { return cloth_at(at, sheet) }

    // The drawing is rounded off where it ends, or a tip that swings inward would leave a streak.
    depth = depths.sample(source / sheet, mix) - max(beyond_edge, 0)
    drawn = sheet_at(source, depth, crayon)
    if on_sheet == 1 { return drawn }

    // Skin that dances past the sheet's edge is seen on the cloth, outline and all.
    on_skin = from_sheet * smoothstep(-0.8, -0.5, inside_outline(source, depth))
    cloth_at(at, sheet).mix(drawn, max(on_sheet, on_skin))
  })
}

fn cloth_at(at: Vec2, sheet: Vec2) -> Rgb {
  weave = noise(at * vec2(1.3, 0.12)) + noise(at * vec2(0.12, 1.3))
  checks = smoothstep(-0.1, 0.1, sin(at.x * 0.2)) + smoothstep(-0.1, 0.1, sin(at.y * 0.2))
  shade = smoothstep(5, -2, distance_to_box(at - sheet / 2 - shadow_way * 2, sheet / 2))
  cloth * (0.74 + 0.16 * weave + 0.1 * checks) * (1 - 0.6 * shade)
}

// How far inside the middle of the outline a place is. The line wanders a little.
fn inside_outline(at: Vec2, depth: F32) -> F32 { depth + 0.3 + noise(at * 0.17) }

// Wax catches on the paper's tooth, and lies in slanting streaks where the shape was colored in.
fn sheet_at(at: Vec2, depth: F32, crayon: Rgb) -> Rgb {
  tooth = noise(at * 1.7)
  blank = paper * (0.965 + 0.035 * tooth)
  if depth < -3.5 { return blank }

  streaks = noise(vec2((at.x + at.y) * 0.55, (at.x - at.y) * 0.04))
  filling = smoothstep(-1, 0, depth) * (0.62 + 0.38 * smoothstep(0.35, 1.1, streaks + tooth * 0.7))
  outline = smoothstep(1.1, 0.6, inside_outline(at, depth).abs() + (tooth - 0.5) * 0.9)
  blank.mix(crayon, filling).mix(crayon * crayon * 0.42, outline * 0.92)
}
