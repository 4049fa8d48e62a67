// The album's sheets. They hold still, so each is drawn once, into a texture.
import gpu
import graphics { RenderPass, Sampler, Texture }
import shading { Camera2d, Quad, Vec2, transparent, vec2 }
import ../play/album { Album }
import ../play/stage { Stage }
import ../play/world { World }
import ./portrait { Portrait }
import ./shapes { cover, distance_to_box, inside, shadow, shadow_way }

// The room that's left round a sheet for its shadow.
const margin: F32 = 1.2

// The keys are the sheets' numbers.
pub type Snapshots { textures: Map<Int, Texture> = Map() }

pub fn Snapshots.new() -> Snapshots { Snapshots {} }

pub fn Snapshots.catch_up(edit self, album: Album) {
  @textures.retain((number, _) => album.sheets.any(sheet => sheet.sheet_number == number))
  for sheet in album.sheets {
    if not @textures.has(sheet.sheet_number) { @textures[sheet.sheet_number] = snapshot(sheet) }
  }
}

fn snapshot(sheet: World) -> Texture {
  var portrait = Portrait()
  portrait.catch_up(sheet)
  body = sheet.drawing.body
  graphics.create_texture_by_drawing(
    body.width * 2,
    body.height * 2,
    transparent,
    (edit pass) => {
      pass.camera = Camera2d { top_left: Vec2.zero(), size: body.extent() }
      portrait.draw(edit pass, sheet, 0.5)
    },
    sampler: Sampler { repeats: false },
  )
}

pub fn Snapshots.draw(self, edit pass: RenderPass, album: Album, stage: Stage, blur: F32) {
  for place, sheet in reverse album.sheets {
    texture = @textures[sheet.sheet_number]
    pass.draw_quads(
      gpu.Buffer.of([album.quad(place, stage)]),
      :premultiplied,
      quad => Quad { ..quad, across: quad.across * margin, down: quad.down * margin },
      (pixel, quad) => {
        size = vec2(quad.across.length(), quad.down.length()) * 2
        uv = (pixel.uv - 0.5) * margin
        under = shadow(distance_to_box(uv * size - shadow_way * 1.5, size / 2), 2.5, 0.6)
        cover(
          under,
          pixel.sample(texture, uv + 0.5).rgb(),
          inside(distance_to_box(uv * size, size / 2), blur),
        )
      },
    )
  }
}
