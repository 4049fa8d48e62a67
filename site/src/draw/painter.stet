// Draws the world from the bottom up.
import browser
import gpu
import graphics { Frame, Grid, RenderPass }
import shading { Camera2d, Vec2, black }
import ../play/world { World }
import ./balls
import ./cardigan { Cardigan }
import ./crayon
import ./features
import ./paper
import ./tools

// `depths` is the GPU's copy of the body, as it was at this sheet and this count of marks.
pub type Painter { depths: Grid<F32>, copied_at: (Int, Int)? = none, cardigan: Cardigan }

pub fn Painter.new() -> Painter {
  Painter { depths: Grid.filled(1, 1, F32(0)), cardigan: Cardigan() }
}

pub fn Painter.draw(
  edit self,
  canvas: HTMLCanvasElement,
  world: World,
  crayon_tip: Vec2?,
  camera: Camera2d,
) {
  @copy_body(world)
  if world.knitter is some(knitter) {
    @cardigan.catch_up((world.sheet_number, world.cardigans_begun), knitter)
  }

  frame = Frame.new(canvas)
  blur = camera.size.y / F32(frame.height)
  frame.render_to_screen(black, (edit pass) => {
    pass.camera = camera
    paper.draw(edit pass, @depths, world.drawing.color, world.dance(), blur)
    if world.knitter is some(knitter) { @cardigan.draw(edit pass, knitter, world.dance(), blur) }
    features.draw(edit pass, world.face, world.time, blur)
    draw_yarn_and_needles(edit pass, world, blur)
    if crayon_tip is some(tip) { crayon.draw(edit pass, tip, world.drawing.color, blur) }
  })
}

fn draw_yarn_and_needles(edit pass: RenderPass, world: World, blur: F32) {
  (basket, needles) = (world.basket, world.needles())
  balls.draw_basket(edit pass, basket.center, blur)
  tools.draw_threads(edit pass, needles, world.time, blur)
  balls.draw(edit pass, basket.on_top + needles.map(pair => pair.ball) + basket.returning, blur)
  tools.draw_needles(edit pass, needles, world.time, blur)
}

fn Painter.copy_body(edit self, world: World) {
  version = (world.sheet_number, world.drawing.marks)
  if @copied_at == version { return }
  body = world.drawing.body
  @depths = Grid.filled(body.width, body.height, F32(0))
  @depths.cells = gpu.Buffer.of(body.depths)
  @copied_at = version
}
