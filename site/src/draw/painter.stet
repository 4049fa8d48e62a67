// Draws the table from the bottom up. Here and in the other shaders, `blur` is the size of a pixel.
import browser
import graphics { Frame, RenderPass, Texture }
import shading { Camera2d, Vec2, black }
import ../play/album { Album }
import ../play/world { World }
import ./balls
import ./crayon
import ./portrait { Portrait }
import ./snapshots
import ./tools

pub type Painter { portrait: Portrait, album_portraits: List<Portrait> = [] }

pub fn Painter.new() -> Painter { Painter { portrait: Portrait() } }

pub fn Painter.draw(
  edit self,
  canvas: HTMLCanvasElement,
  world: World,
  album: Album,
  crayon_tip: Vec2?,
  camera: Camera2d,
) {
  @portrait.catch_up(world)
  var frame = Frame.new(canvas)
  pictures = @photograph(edit frame, album)
  blur = camera.size.y / F32(frame.height)
  frame.render_to_screen(black, (edit pass) => {
    pass.camera = camera
    @portrait.draw(edit pass, world, blur)
    snapshots.draw(edit pass, pictures, album, world.stage, blur)
    draw_yarn_and_needles(edit pass, world, blur)
    if crayon_tip is some(tip) { crayon.draw(edit pass, tip, world.drawing.color, blur) }
  })
}

fn Painter.photograph(edit self, edit frame: Frame, album: Album) -> List<Texture> {
  var pictures = List<Texture>()
  for place, sheet in album.sheets {
    if place == @album_portraits.size { @album_portraits.push(Portrait()) }
    @album_portraits[place].catch_up(sheet)
    pictures.push(snapshots.snapshot(edit frame, @album_portraits[place], sheet))
  }

  pictures
}

fn draw_yarn_and_needles(edit pass: RenderPass, world: World, blur: F32) {
  (basket, needles) = (world.basket, world.needles())
  balls.draw_basket(edit pass, basket.center, blur)
  tools.draw_threads(edit pass, needles, world.animation_time(), blur)
  balls.draw(edit pass, basket.on_top + needles.map(pair => pair.ball) + basket.returning, blur)
  tools.draw_needles(edit pass, needles, world.animation_time(), blur)
}
