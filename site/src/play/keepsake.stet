// A sheet as it's stored. The pattern isn't part of it: that's planned again from the body, so a
// cardigan can't come back in a shape that doesn't fit.
import shading { Rgb }
import ../fit/body { Body, Dab }
import ../fit/gauge { Gauge }
import ../fit/packed_body { PackedBody }
import ./face { is_opening }
import ./leftovers { Portion, Yarn }
import ./stage { Stage }

// `work` is none if it couldn't be read.
pub data Keepsake { sketch: Sketch, work: Work? }

pub data Sketch { stage: Stage, crayon: Rgb, body: PackedBody, collar: Dab?, gauge: Gauge }

// Where all of the yarn is. `unraveled` is World's `unraveled_yarn`, as the stored files name it.
pub data Work { basket: KeptBasket, knitting: KeptKnitting?, unraveled: List<Portion> }

pub data KeptBall { id: Int, yarn: Yarn, length: Size }

pub data KeptBasket {
  first_lengths: List<Size>,
  on_top: List<KeptBall>,
  buried: List<KeptBall>,
  scraps: List<Portion>,
  palette: List<Rgb>,
}

// `balls` are as they were when they were picked up. The rows have the number of each stitch's
// ball, and `current` is the one on the needles.
pub data KeptKnitting {
  balls: List<KeptBall>,
  rows: List<List<Int>>,
  current: List<Int>,
  needles: List<KeptNeedles>,
}

pub data KeptNeedles { sleeve: Int, ball_number: Int, ball: KeptBall }

// These give the centimeters that are still on a ball.
pub spec fn KeptBall.yarn_left(self, id: Int) -> Int {
  if @id == id { @length } else { 0 }
}

pub spec fn KeptBasket.yarn_left(self, id: Int) -> Int {
  @on_top.sum(ball => ball.yarn_left(id)) + @buried.sum(ball => ball.yarn_left(id))
}

pub spec fn KeptKnitting.yarn_left(self, id: Int) -> Int {
  @needles.sum(pair => pair.ball.yarn_left(id))
}

pub spec fn Work.yarn_left(self, id: Int) -> Int {
  @basket.yarn_left(id) + (@knitting?.yarn_left(id) else 0)
}

pub fn Sketch.is_readable(self) -> Bool {
  @body.is_drawing_of(@stage.sheet_width * @stage.sheet_height)
    and (@collar.map(collar => is_opening(collar, @stage)) else true)
}

pub fn Sketch.unpack(self) -> Body { @body.unpack(@stage.sheet_width, @stage.sheet_height) }
