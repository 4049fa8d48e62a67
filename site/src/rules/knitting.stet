// A piece of knitting and the balls that it's made from. Other modules can only change it through
// these methods, so its claims hold whatever they do.
import ./row { Row, Stitch }

// `length` is the centimeters that the ball held when it was picked up. A ball that's put down and
// picked up again gets a new number in the knitting, but has the same `id`.
pub data Ball { id: Int, length: Size, left: Size }

pub type Refusal = no_such_ball | too_little_yarn | loop_not_waiting

// `rows` are complete, and `current` is on the needles.
pub type Knitting {
  pub readonly rows: List<Row> = [],
  pub readonly current: Row,
  pub readonly balls: List<Ball> = [],
}
  // Each row is worked into the loops of the one before.
  claim every number, row in @rows { row.below.size == count_before(@rows, number) }
  claim @current.below.size == count_before(@rows, @rows.size)
  // Each row's count is the previous count, plus its increases, minus its decreases.
  claim every number, row in @rows {
    row.stitches.size == count_before(@rows, number) + row.increases() - row.decreases()
  }
  // Every loop that has left the needles is held by a stitch of the next row, or finished off.
  claim every row in @rows {
    every fate in row.below { fate != :waiting }
  }
  // All of a ball's yarn is either in stitches or still on the ball.
  claim every number, ball in @balls { yarn_in(@rows, @current, number) + ball.left == ball.length }
  // So no ball gives more than it holds.
  claim every number, ball in @balls { yarn_in(@rows, @current, number) <= ball.length }
  // No yarn comes from a ball that isn't there.
  claim every number: Int {
    0 <= number < @balls.size or yarn_in(@rows, @current, number) == 0
  }

spec fn count_before(rows: [Row], number: Int) -> Int {
  if 0 < number <= rows.size { rows[number - 1].stitches.size } else { 0 }
}

spec fn yarn_in(rows: [Row], current: Row, ball: Int) -> Int {
  rows.sum(row => yarn_in_row(row, ball)) + yarn_in_row(current, ball)
}

spec fn yarn_in_row(row: Row, ball: Int) -> Int {
  row.stitches.sum(stitch => if stitch.ball == ball { stitch.move.yarn() } else { 0 })
}

// The yarn that a ball has given, over all the times that it was picked up.
pub spec fn Knitting.yarn_used(self, id: Int) -> Int {
  @balls.sum(ball => if ball.id == id { ball.length - ball.left } else { 0 })
}

pub fn Knitting.new() -> Knitting { Knitting { current: Row(0) } }

// Returns the new ball's number.
pub fn Knitting.add_ball(edit self, id: Int, length: Size) -> Int {
  claim @balls == old @balls + [Ball { id, length, left: length }] and result == old @balls.size
  claim identical(self, Knitting { ..old self, balls: @balls })

  @balls.push(Ball { id, length, left: length })
  @balls.size - 1
}

// Adds a stitch to the row that's on the needles.
pub fn Knitting.work(edit self, stitch: Stitch) {
  spec has_yarn =
    0 <= stitch.ball < old @balls.size and (old @balls)[stitch.ball].left >= stitch.move.yarn()
  claim succeeds == (has_yarn and old @current.allows(stitch.move))
  claim if fails { identical(self, old self) }
  claim if succeeds {
    @current.stitches == old @current.stitches + [stitch] and @rows == old @rows
  }

  claim @balls.size == old @balls.size
  claim every number, ball in old @balls { @balls[number].length == ball.length }
  claim every number, ball in old @balls { @balls[number].id == ball.id }

  if not (0 <= stitch.ball < @balls.size) { fail Refusal.no_such_ball }
  if @balls[stitch.ball].left < stitch.move.yarn() { fail Refusal.too_little_yarn }
  if not @current.allows(stitch.move) { fail Refusal.loop_not_waiting }

  @balls[stitch.ball].left -= stitch.move.yarn()
  @current.add(stitch)
}

// Completes the row that's on the needles, and begins the next. To cast off, turn an empty row.
pub fn Knitting.turn(edit self) {
  claim @rows.size == old @rows.size + 1 and @rows[..old @rows.size] == old @rows
  claim @rows[old @rows.size].stitches == old @current.stitches
  claim @current.stitches.is_empty() and @balls == old @balls

  var done = replace(edit @current, Row(@current.stitches.size))
  done.close()
  @rows.push(done)
}

// Whether nothing is left on the needles.
pub fn Knitting.is_cast_off(self) -> Bool {
  // Then nothing can unravel: each loop ever made has a later stitch through it, or is finished
  // off.
  claim if result {
    every number, row in @rows {
      every made in 0..row.stitches.size {
        number + 1 < @rows.size and is_secured(@rows[number + 1], made)
      }
    }
  }

  @current.below.is_empty() and @current.stitches.is_empty()
}

spec fn is_secured(above: Row, made: Int) -> Bool {
  0 <= made < above.below.size and match above.below[made] {
    :waiting => false
    :held(by) => 0 <= by < above.stitches.size and above.stitches[by].move.holds(made)
    :finished_off => true
  }
}
