// Knits a pattern as time passes, and fetches a new ball whenever one runs out.
import shading { Vec2 }
import ../fit/body { Body }
import ../fit/buttons { Button, place_buttons }
import ../fit/pattern { Pattern, Planned }
import ../rules/knitting { Knitting }
import ../rules/row { Row, Stitch }
import ./basket { Basket }
import ./keepsake { KeptBall, KeptKnitting, KeptNeedles }
import ./leftovers { Leftover, Portion, Yarn, yarn_in }
import ./needles { Needles }

const seconds_to_unravel: F32 = 0.75

// This has a ball's id, since it may hop out from under a finger before that's lifted.
pub type TouchedBall = in_use(Int) | in_basket(Int)

// `yarns` has the yarn of each of the knitting's balls, and `needles` a pair for each sleeve that's
// under way. `through_row` goes from 0 to 1 as a row is knitted, and `share_pulled_out` as all of
// it is unraveled.
pub type Knitter {
  pub readonly pattern: Pattern,
  pub readonly buttons: List<Button>,
  pub readonly knitting: Knitting,
  pub readonly yarns: List<Yarn> = [],
  pub readonly needles: Map<Int, Needles> = Map(),
  through_row: F32 = 0,
  share_pulled_out: F32 = 0,
}
  // What's knitted is what was planned, and the work is never turned partway through a row.
  claim every number, row in @knitting.rows {
    row.stitches.size == @pattern.row(number).size and follows(row, @pattern.row(number))
  }
  claim follows(@knitting.current, @pattern.row(@knitting.rows.size))
  // The ball that's seen beside a pair of needles is the ball that's counted.
  claim every _, pair in @needles {
    @knitting.balls.get(pair.ball_number) is some(counted)
      and counted.id == pair.ball.id
      and counted.left == pair.ball.length
  }
  claim every sleeve, pair in @needles {
    every other, other_pair in @needles {
      sleeve == other or pair.ball_number != other_pair.ball_number
    }
  }

spec fn follows(row: Row, planned: [Planned]) -> Bool {
  row.stitches.size <= planned.size
    and every index, stitch in row.stitches { stitch.move == planned[index].move }
}

// How much of a ball's yarn it has: what's used in the stitches, and what's left at the needles.
pub spec fn Knitter.yarn_taken(self, id: Int) -> Int { @knitting.yarn_used(id) + @yarn_left(id) }

pub spec fn Knitter.yarn_left(self, id: Int) -> Int {
  @needles.values().sum(pair => pair.ball.yarn_left(id))
}

// How much of a ball's yarn the basket has lent, and this knitter doesn't have.
pub spec fn Knitter.elsewhere(self, basket: Basket, id: Int) -> Int {
  basket.lent(id) - @yarn_taken(id)
}

// Whether it has just the other's stitches, each in the same place and of the same color.
pub spec fn Knitter.has_stitches_of(self, other: Knitter) -> Bool {
  identical(@pattern, other.pattern)
    and identical(@knitting.rows, other.knitting.rows)
    and identical(@knitting.current, other.knitting.current)
    and other.yarns.is_prefix_of(@yarns)
}

// All the yarn that's in the stitches, and on the balls that are in use.
pub fn Knitter.portions(self) -> List<Portion> {
  claim every id: Int { yarn_in(result, id) == @yarn_taken(id) }

  @knitting.balls.map(ball => Portion { id: ball.id, length: ball.length - ball.left })
    + @needles.values().map(pair => pair.ball.portion())
}

pub fn Knitter.new(body: Body, take pattern: Pattern) -> Knitter {
  Knitter { buttons: place_buttons(body, pattern), pattern, knitting: Knitting() }
}

// After the pattern's rows comes an empty one, which finishes off the last loops.
pub fn Knitter.is_done(self) -> Bool {
  claim if result { @knitting.is_cast_off() }

  @knitting.rows.size > @pattern.rows.size
}

// How many rows have been knitted, with a fraction for the one that's on the needles. It goes on
// growing after the last row, which gives the final edge time to appear.
pub fn Knitter.progress(self) -> F32 {
  (F32(@knitting.rows.size) + min(@through_row, 1)) * (1 - @share_pulled_out)
}

pub fn Knitter.stitches_made(self) -> Int {
  @knitting.rows.sum(row => row.stitches.size) + @knitting.current.stitches.size
}

pub fn Knitter.stitches_planned(self) -> Int { @pattern.rows.sum(row => row.size) }

pub fn Knitter.step(edit self, seconds: F32, body: Body, edit basket: Basket) {
  claim every id: Int { @elsewhere(basket, id) == old @elsewhere(basket, id) }

  for _, edit pair in @needles { pair.step(seconds) }
  @through_row += seconds / @seconds_for_row()
  if @is_done() { return }

  while @pattern.row(@knitting.rows.size).get(@knitting.current.stitches.size) is some(next) {
    if next.when > @through_row { return }
    @knit(next, body, edit basket)
  }

  if @through_row >= 1 { @turn(body, edit basket) }
}

fn Knitter.stitches_in(self, sleeve: Int) -> Int {
  @pattern.row(@knitting.rows.size).count(stitch => stitch.sleeve == sleeve)
}

// A row takes as long as its widest sleeve, which is the one that has to start first.
fn Knitter.seconds_for_row(self) -> F32 {
  widest =
    @pattern.row(@knitting.rows.size).first().map(stitch => @stitches_in(stitch.sleeve)) else 0
  @pattern.gauge.stitch_width * (0.11 + 0.004 * F32(widest))
}

fn Knitter.knit(edit self, planned: Planned, body: Body, edit basket: Basket) {
  proved require @pattern.row(@knitting.rows.size).get(@knitting.current.stitches.size)?.move
    == planned.move
  claim every id: Int { @elsewhere(basket, id) == old @elsewhere(basket, id) }

  left = @needles.get(planned.sleeve)?.ball.length else 0
  if left < planned.move.yarn() { @change_ball(planned, body, edit basket) }

  edit pair = @needles[planned.sleeve]
  @knitting.work(Stitch { move: planned.move, ball: pair.ball_number }) catch refusal {
    panic("the pattern can't be knitted: {refusal.name}")
  }

  pair.latest = planned
  pair.ball.unwind_to(@knitting.balls[pair.ball_number].left)
}

// A ball in the basket only counts while there are needles to take it.
pub fn Knitter.ball_under(self, finger: Vec2, basket: Basket) -> TouchedBall? {
  if @balls().first_where(ball => ball.is_under(finger)) is some(ball) { return :in_use(ball.id) }
  if @needles.size == 0 { return none }
  :in_basket((try basket.on_top.last_where(ball => ball.is_under(finger))).id)
}

// A ball that's in use is snipped, and one in the basket is sent to the needles that have had
// theirs the longest. Returns false if it's too late for that.
pub fn Knitter.take_ball(edit self, touched: TouchedBall, body: Body, edit basket: Basket) -> Bool {
  claim every id: Int { @elsewhere(basket, id) == old @elsewhere(basket, id) }

  pairs = @needles.values()
  match touched {
    :in_use(ball_id) => {
      snipped = pairs.first_where(pair => pair.ball.id == ball_id) else return false
      @change_ball(snipped.latest, body, edit basket)
    }
    :in_basket(ball_id) => {
      longest = pairs.min_by(pair => pair.ball_number) else return false
      chosen = basket.pick_from_top(ball_id) else return false
      @join_ball(chosen, longest.latest, body, edit basket)
    }
  }

  true
}

// Looks for a ball that will last a stitch's sleeve for a few rows.
fn Knitter.change_ball(edit self, stitch: Planned, body: Body, edit basket: Basket) {
  last = @needles.get(stitch.sleeve)?.ball.yarn else @yarns.last()
  ball = basket.pick(45 + 9 * @stitches_in(stitch.sleeve), last)
  @join_ball(ball, stitch, body, edit basket)
}

// Gives the ball to a stitch's sleeve, and needles too if it has none.
fn Knitter.join_ball(edit self, ball: Leftover, stitch: Planned, body: Body, edit basket: Basket) {
  claim every id: Int {
    @elsewhere(basket, id) == old @elsewhere(basket, id) - ball.yarn_left(id)
  }

  before = @needles.swap_remove(stitch.sleeve)
  @yarns.push(ball.yarn)
  var pair = Needles {
    at: before?.at else stitch.at,
    facing: before?.facing else stitch.rise.normalize_or_zero(),
    latest: stitch,
    ball_number: @knitting.add_ball(ball.id, ball.length),
    ball,
  }

  pair.fetch_ball(body, @balls())
  @needles[stitch.sleeve] = pair
  if before is some(old_pair) { basket.put_back(old_pair.ball) }
}

// The balls that are in use.
pub fn Knitter.balls(self) -> List<Leftover> { @needles.map((_, pair) => pair.ball) }

fn Knitter.turn(edit self, body: Body, edit basket: Basket) {
  proved require @knitting.current.stitches.size == @pattern.row(@knitting.rows.size).size
  claim every id: Int { @elsewhere(basket, id) == old @elsewhere(basket, id) }

  @knitting.turn()
  @through_row = 0
  for sleeve in @needles.keys() {
    if @stitches_in(sleeve) == 0 {
      if @needles.swap_remove(sleeve) is some(pair) { basket.put_back(pair.ball) }
    } else {
      others = @balls()
      @needles[sleeve].fetch_ball(body, others)
    }
  }
}

// Sends the balls back to the basket, and returns the needles as they were.
pub fn Knitter.put_down(edit self, edit basket: Basket) -> ignorable List<Needles> {
  claim @needles.size == 0 and identical(self, Knitter { ..old self, needles: @needles })
  claim every id: Int {
    basket.yarn_left(id) <= old (basket.yarn_left(id) + @yarn_left(id))
  }

  claim every id: Int { @elsewhere(basket, id) == old @elsewhere(basket, id) }

  pairs = @needles.values()
  for pair in pairs { basket.put_back(pair.ball) }
  @needles.clear()
  pairs
}

// Gives each pair that was put down its ball again, the one that had had it the longest first.
pub fn Knitter.pick_up(edit self, pairs: [Needles], body: Body, edit basket: Basket) {
  claim @has_stitches_of(old self)
  claim every id: Int { @knitting.yarn_used(id) == old @knitting.yarn_used(id) }
  claim every id: Int { @elsewhere(basket, id) == old @elsewhere(basket, id) }

  for pair in pairs.sorted_by(pair => pair.ball_number) {
    if basket.take_back(pair.ball) is some(ball) {
      @join_ball(ball, pair.latest, body, edit basket)
    }
  }
}

// Pulls out some more of the knitting, latest stitch first. Returns true once it has all gone.
pub fn Knitter.unravel(edit self, seconds: F32) -> Bool {
  @share_pulled_out = min(@share_pulled_out + seconds / seconds_to_unravel, 1)
  @share_pulled_out == 1
}

// ## Keeping and fetching

pub fn Knitter.kept(self) -> KeptKnitting {
  claim every id: Int { result.yarn_left(id) == @yarn_left(id) }

  KeptKnitting {
    balls: List.filled_by(@knitting.balls.size, number => {
      ball = @knitting.balls[number]
      KeptBall { id: ball.id, yarn: @yarns[number], length: ball.length }
    }),
    rows: @knitting.rows.map(row => row.stitches.map(stitch => stitch.ball)),
    current: @knitting.current.stitches.map(stitch => stitch.ball),
    needles: @needles.map((sleeve, pair) => KeptNeedles {
      sleeve,
      ball_number: pair.ball_number,
      ball: pair.ball.kept(),
    }),
  }
}

// Knits it all again at once, each stitch from the ball that it had. This is none if what was kept
// doesn't follow the pattern, or a ball hasn't the yarn. `basket` is where a ball lies if
// there's no room for it on the paper.
pub fn Knitter.restored(
  kept: KeptKnitting,
  body: Body,
  take pattern: Pattern,
  basket: Vec2,
) -> Knitter? {
  claim if result is some(knitter) {
    identical(knitter.pattern, old pattern)
      and every id: Int { knitter.yarn_left(id) == kept.yarn_left(id) }
  }

  var knitter = Knitter(body, pattern)
  for ball in kept.balls {
    knitter.yarns.push(ball.yarn)
    _ = knitter.knitting.add_ball(ball.id, ball.length)
  }

  for row in kept.rows {
    invariant knitter.needles.size == 0 and identical(knitter.pattern, old pattern)

    if not knitter.knit_again(row) or not knitter.turn_again() { return none }
  }

  if not knitter.knit_again(kept.current) { return none }
  for done, pair in kept.needles {
    invariant identical(knitter.pattern, old pattern)
    invariant every id: Int {
      knitter.yarn_left(id) == kept.needles[..done].sum(taken => taken.ball.yarn_left(id))
    }

    if not knitter.take_up(pair, body, basket) { return none }
  }

  latest = knitter.pattern.row(kept.rows.size).get(kept.current.size - 1)
  knitter.through_row = if knitter.is_done() { 1 } else { latest?.when else 0 }
  knitter
}

// Adds a stitch to this row from each of these balls. Returns false if it can't.
fn Knitter.knit_again(edit self, balls: [Int]) -> Bool {
  proved require @needles.size == 0
  claim @needles.size == 0 and identical(@pattern, old @pattern)

  for ball in balls {
    next = @pattern.row(@knitting.rows.size).get(@knitting.current.stitches.size) else return false
    @knitting.work(Stitch { move: next.move, ball }) catch _ { return false }
  }

  true
}

// Returns false if the row isn't whole, or the pattern has no more.
fn Knitter.turn_again(edit self) -> Bool {
  claim @needles.size == old @needles.size and identical(@pattern, old @pattern)

  is_whole = @knitting.current.stitches.size == @pattern.row(@knitting.rows.size).size
  if @is_done() or not is_whole { return false }
  @knitting.turn()
  true
}

// Puts a pair of needles back at its sleeve's latest stitch. Returns false if it can't have been
// there.
fn Knitter.take_up(edit self, kept: KeptNeedles, body: Body, basket: Vec2) -> Bool {
  claim identical(@pattern, old @pattern)
  claim if result {
    every id: Int {
      @yarn_left(id) == old @yarn_left(id) + kept.ball.yarn_left(id)
    }
  }

  KeptNeedles { sleeve, ball_number, ball } = kept
  counted = @knitting.balls.get(ball_number) else return false
  made = @pattern.row(@knitting.rows.size - 1)
    + @pattern.row(@knitting.rows.size)[..@knitting.current.stitches.size]
  latest = made.last_where(stitch => stitch.sleeve == sleeve) else return false
  is_taken = @needles.any((other, pair) => other == sleeve or pair.ball_number == ball_number)
  if is_taken or @stitches_in(sleeve) == 0 { return false }

  if ball != KeptBall { id: counted.id, yarn: @yarns[ball_number], length: counted.left } {
    return false
  }

  var pair = Needles {
    at: latest.at,
    facing: latest.rise.normalize_or_zero(),
    latest,
    ball: Leftover.restored(ball, basket),
    ball_number,
  }

  pair.fetch_ball(body, @balls())
  pair.ball.at = pair.ball.goal
  @needles[sleeve] = pair
  true
}
