// The album's sheets. Each is drawn into a small texture, which is then laid on the table. The
// wardrobe's pictures are drawn here too.
import gpu
import graphics { Fragment, Frame, RenderPass, Sampler, Texture }
import shading { Camera2d, Quad, Rgba, Vec2, transparent, vec2 }
import ../play/album { Album }
import ../play/stage { Stage }
import ../play/world { World }
import ./portrait { Portrait }
import ./shapes { cover, distance_to_box, inside, shadow, shadow_way }

// The room that's left round a sheet for its shadow.
const margin: F32 = 1.2

pub fn snapshot(edit frame: Frame, portrait: Portrait, sheet: World) -> Texture {
  body = sheet.drawing.body
  (width, height) = (body.width * 3 / 2, body.height * 3 / 2)
  sampler = Sampler { repeats: false, most_mipmaps: 2 }
  frame.render_to_texture(width, height, transparent, sampler: sampler, (edit pass) => {
    pass.camera = Camera2d { top_left: Vec2.zero(), size: body.extent() }
    portrait.draw(edit pass, sheet, 2.0 / 3.0)
  })
}

pub const likeness_width = 384
pub const likeness_height = 288

// A sheet of either shape in the middle of a picture, with room round it to dance in.
pub fn likeness(sheet: World) -> Texture {
  var portrait = Portrait()
  portrait.catch_up(sheet)
  (extent, frame) = (sheet.drawing.body.extent(), vec2(likeness_width, likeness_height))
  blur = ((extent + 16) / frame).max_abs_component()
  graphics.create_texture_by_drawing(likeness_width, likeness_height, transparent, (edit pass) => {
    pass.camera = Camera2d { top_left: (extent - frame * blur) / 2, size: frame * blur }
    portrait.draw(edit pass, sheet, blur)
  })
}

pub fn draw(edit pass: RenderPass, textures: [Texture], album: Album, stage: Stage, blur: F32) {
  for place, texture in reverse textures {
    pass.draw_quads(
      gpu.Buffer.of([album.quad(place, stage)]),
      :premultiplied,
      quad => Quad { ..quad, across: quad.across * margin, down: quad.down * margin },
      (pixel, quad) => color_at(pixel, quad, texture, blur),
    )
  }
}

fn color_at(pixel: Fragment, sheet: Quad, texture: Texture, blur: F32) -> Rgba {
  size = vec2(sheet.across.length(), sheet.down.length()) * 2
  offset = (pixel.uv - 0.5) * margin
  picture = pixel.sample(texture, offset + 0.5).rgb()
  under = shadow(distance_to_box(offset * size - shadow_way * 1.5, size / 2), 2.5, 0.6)
  cover(under, picture, inside(distance_to_box(offset * size, size / 2), blur))
}
