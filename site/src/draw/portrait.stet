// Draws one sheet: the creature, its cardigan and its face.
import gpu
import graphics { Grid, RenderPass }
import ../play/world { World }
import ./cardigan { Cardigan }
import ./features
import ./paper

// `depths` is the GPU's copy of the body, as it was at this sheet and this count of marks.
pub type Portrait { depths: Grid<F32>, copied_at: (Int, Int)? = none, cardigan: Cardigan }

pub fn Portrait.new() -> Portrait {
  Portrait { depths: Grid.filled(1, 1, F32(0)), cardigan: Cardigan() }
}

// Sends the GPU whatever has changed. Call it before `draw`.
pub fn Portrait.catch_up(edit self, world: World) {
  if world.outfit.in_sight() is some(knitter) {
    @cardigan.catch_up((world.sheet_number, world.cardigans_begun), knitter, world.drawing.body)
  }

  version = (world.sheet_number, world.drawing.marks)
  if @copied_at == version { return }
  body = world.drawing.body
  @depths = Grid.filled(body.width, body.height, F32(0))
  @depths.cells = gpu.Buffer.of(body.depths)
  @copied_at = version
}

pub fn Portrait.draw(self, edit pass: RenderPass, world: World, blur: F32) {
  paper.draw(edit pass, @depths, world.drawing.color, world.dance(), blur)
  if world.outfit.in_sight() is some(knitter) {
    @cardigan.draw(edit pass, knitter, world.drawing.body, world.dance(), blur)
  }

  features.draw(edit pass, world.face, world.animation_time(), blur)
}
