// Draws the garment. Complete rows never change, so their strands are kept on the GPU.
import gpu
import graphics { RenderPass }
import ../fit/body { Body }
import ../play/dance { Dance }
import ../play/knitter { Knitter }
import ./fastenings
import ./stitches { strands_of }
import ./wool { Strand }

// `id` has the numbers of the sheet and of the cardigan that the strands belong to.
pub type Cardigan {
  id: (Int, Int) = (0, 0),
  rows: Int = 0,
  strands: List<Strand> = [],
  on_gpu: gpu.Buffer<Strand>,
}

pub fn Cardigan.new() -> Cardigan { Cardigan { on_gpu: gpu.Buffer.of(List<Strand>()) } }

pub fn Cardigan.catch_up(edit self, id: (Int, Int), knitter: Knitter, body: Body) {
  if id != @id { self = Cardigan { ..Cardigan(), id } }
  rows = knitter.knitting.rows
  if @rows == rows.size { return }
  for number in @rows..rows.size {
    @strands.append(strands_of(knitter, body, number, rows[number]))
  }

  @rows = rows.size
  @on_gpu = gpu.Buffer.of(@strands)
}

pub fn Cardigan.draw(
  self,
  edit pass: RenderPass,
  knitter: Knitter,
  body: Body,
  dance: Dance,
  blur: F32,
) {
  on_needles = gpu.Buffer.of(strands_of(knitter, body, @rows, knitter.knitting.current))
  progress = knitter.progress()
  wool.draw_shade(edit pass, @on_gpu, progress, dance)
  wool.draw_shade(edit pass, on_needles, progress, dance)
  wool.draw_strands(edit pass, @on_gpu, progress, dance, blur)
  wool.draw_strands(edit pass, on_needles, progress, dance, blur)
  fastenings.draw(edit pass, knitter.buttons, progress, dance, blur)
}
