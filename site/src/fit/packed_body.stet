// A body as it's stored. Nothing is rounded, but blank paper and flat color take little room.
import ./body { Body }

// `depths` has four bytes for each run of equal cells, and `runs` says how long each is.
pub data PackedBody { runs: List<u8>, depths: List<u8> }

pub fn PackedBody.new(body: Body) -> PackedBody {
  var runs = List<u8>(), depths = List<u8>(), start = 0
  while start < body.depths.size {
    depth = body.depths[start]
    var end = start + 1
    while end < body.depths.size and end - start < 255 and body.depths[end] == depth { end += 1 }
    runs.push(u8(end - start))
    depths.put_le32(depth.bits())
    start = end
  }

  PackedBody { runs, depths }
}

// Whether it has just this many cells, and some of them are drawn on.
pub fn PackedBody.is_drawing_of(self, cells: Int) -> Bool {
  if @depths.size != @runs.size * 4 { return false }
  var counted = 0, is_drawn_on = false
  for index, run in @runs {
    counted += run
    if not is_drawn_on and run > 0 and @depth_of(index) > 0 { is_drawn_on = true }
  }

  is_drawn_on and counted == cells
}

pub fn PackedBody.unpack(self, width: Size, height: Size) -> Body {
  var depths = List<F32>()
  for index, run in @runs { depths.grow_by(run, @depth_of(index)) }
  Body.of(width, height, depths)
}

fn PackedBody.depth_of(self, run: Int) -> F32 {
  F32.from_bits(@depths.le32(run * 4) else panic("a run has no depth"))
}
