// The basket of leftovers. Only the top of the heap shows, and there's always another ball below.
import math { tau }
import random { Rng }
import shading { Rgb, Vec2, direction, srgb }
import ./keepsake { KeptBasket }
import ./leftovers { Leftover, Portion, Yarn, yarn_among, yarn_in }

pub const basket_radius: F32 = 46
const balls_on_top = 8

// A scrap that's shorter than this many centimeters isn't worth keeping.
const shortest_ball = 50
const longest_ball = 1100

const undyed = srgb(0xe8d6b4)

// Each cardigan gets colors that go together.
const palettes: [[u32; 7]; 4] = [
  [0xd8432f, 0xf2a92e, 0x1f8f8a, 0x28457c, 0xe8d6b4, 0x86c2c0, 0x8a3060],
  [0x3f7d45, 0xe6b93c, 0xc85528, 0x6d3350, 0xe8d6b4, 0xa5b955, 0x2c6673],
  [0xe2477e, 0x5a48a8, 0x36a9cf, 0xfbd04a, 0xe8d6b4, 0xf58549, 0x5fc49a],
  [0x1f3d70, 0x4d8fcb, 0xd33a3a, 0xf6c445, 0xe8d6b4, 0xa9d3e6, 0xee9aa0],
]

// `returning` are on their way back from the needles. They're then `buried`, and come up again
// before any new ball does, unless their ids are `reserved`. `first_lengths` has what each ball
// held when it was new, by its id.
pub type Basket {
  pub readonly center: Vec2,
  pub readonly on_top: List<Leftover> = [],
  pub readonly returning: List<Leftover> = [],
  buried: List<Leftover> = [],
  reserved: List<Int> = [],
  scraps: List<Portion> = [],
  pub readonly first_lengths: List<Size> = [],
  palette: List<Rgb>,
  rng: Rng,
}
  // What a ball held when it was new is never rewritten.
  claim every method { (old @first_lengths).is_prefix_of(@first_lengths) }
  // Only scraps are thrown away.
  claim every scrap in @scraps { scrap.length < shortest_ball }

pub spec fn Basket.first_length(self, id: Int) -> Int { @first_lengths.get(id) else 0 }

pub spec fn Basket.yarn_left(self, id: Int) -> Int {
  yarn_among(@on_top, id) + yarn_among(@returning, id) + yarn_among(@buried, id)
}

// How much of a ball's yarn has left the basket, and hasn't come back.
pub spec fn Basket.lent(self, id: Int) -> Int {
  claim result <= @first_length(id)

  @first_length(id) - @yarn_left(id) - yarn_in(@scraps, id)
}

pub fn Basket.new(center: Vec2, seed: Int) -> Basket {
  claim every id: Int { result.lent(id) == 0 }

  var basket = Basket {
    center,
    palette: palettes[seed % palettes.size].map(srgb),
    rng: random.new(seed),
  }

  for place in 0..balls_on_top { basket.on_top.push(basket.dig(spot(center, place), 420)) }
  basket
}

fn spot(center: Vec2, place: Int) -> Vec2 {
  around = direction(tau * F32(place) / F32(balls_on_top - 1))
  if place == balls_on_top - 1 { center } else { center + around * 25 }
}

// A ball that's on its way back is kept as if it had arrived.
pub fn Basket.kept(self) -> KeptBasket {
  claim every id: Int { result.yarn_left(id) == @yarn_left(id) }

  KeptBasket {
    first_lengths: @first_lengths,
    on_top: @on_top.map(ball => ball.kept()),
    buried: (@buried + @returning).map(ball => ball.kept()),
    scraps: @scraps,
    palette: @palette,
  }
}

// This is none if no basket could have been like that.
pub fn Basket.restored(kept: KeptBasket, center: Vec2) -> Basket? {
  claim if result is some(basket) {
    every id: Int { basket.yarn_left(id) == kept.yarn_left(id) }
  }

  if kept.on_top.size != balls_on_top or kept.palette.size != palettes[0].size { return none }
  if kept.first_lengths.any(length => length > longest_ball) { return none }
  if (kept.on_top + kept.buried).any(ball => ball.length < shortest_ball) { return none }
  if kept.scraps.any(scrap => scrap.length >= shortest_ball) { return none }

  var on_top = List<Leftover>()
  for place, ball in kept.on_top { on_top.push(Leftover.restored(ball, spot(center, place))) }
  Basket {
    center,
    on_top,
    buried: kept.buried.map(ball => Leftover.restored(ball, center)),
    scraps: kept.scraps,
    first_lengths: kept.first_lengths,
    palette: kept.palette,
    rng: random.new(kept.first_lengths.size),
  }
}

// All the yarn that's in the basket, and the scraps.
pub fn Basket.portions(self) -> List<Portion> {
  claim every id: Int { yarn_in(result, id) == @first_length(id) - @lent(id) }

  (@on_top + @returning + @buried).map(ball => ball.portion()) + @scraps
}

// Picks the ball that's nearest to the length that's wanted. If it can, it avoids the color of the
// last one, so that each new ball makes a stripe.
pub fn Basket.pick(edit self, wanted: Int, last: Yarn?) -> Leftover {
  claim every id: Int { @lent(id) == (old self).lent(id) + result.yarn_left(id) }

  misfits = @on_top.map(ball => (ball.yarn.color == last?.color, (ball.length - wanted).abs()))
  var best = 0
  for place, misfit in misfits {
    if misfit < misfits[best] { best = place }
  }

  @lift_out(best, wanted)
}

pub fn Basket.pick_from_top(edit self, ball_id: Int) -> Leftover? {
  claim every id: Int {
    @lent(id) == (old self).lent(id) + (result?.yarn_left(id) else 0)
  }

  place = try @on_top.find_last_where(ball => ball.id == ball_id)
  @lift_out(place, @on_top[place].length)
}

fn Basket.lift_out(edit self, place: Int, next_length: Int) -> Leftover {
  next = @dig(@on_top[place].goal, next_length)
  replace(edit @on_top[place], next)
}

pub fn Basket.put_back(edit self, ball: Leftover) {
  claim every id: Int { @lent(id) == (old self).lent(id) - ball.yarn_left(id) }
  claim every id: Int {
    @yarn_left(id) <= (old self).yarn_left(id) + ball.yarn_left(id)
  }

  if ball.length >= shortest_ball {
    @returning.push(Leftover { ..ball, goal: @center })
  } else {
    @scraps.push(ball.portion())
  }
}

// These balls stay buried, and any that were reserved before needn't.
pub fn Basket.reserve(edit self, take ids: List<Int>) { @reserved = ids }

// Finds a ball that was put back, with whatever is on it now, even if that's only a scrap.
pub fn Basket.take_back(edit self, ball: Leftover) -> Leftover? {
  claim every id: Int {
    @lent(id) == (old self).lent(id) + (result?.yarn_left(id) else 0)
  }

  if @returning.find_where(it => it.id == ball.id) is some(place) {
    return @returning.remove(place)
  }

  if @buried.find_where(it => it.id == ball.id) is some(place) { return @buried.remove(place) }
  if @on_top.find_where(it => it.id == ball.id) is some(place) {
    return @lift_out(place, @on_top[place].length)
  }

  scrap = @scraps.remove(try @scraps.find_where(it => it.id == ball.id))
  Leftover { ..ball, length: scrap.length }
}

pub fn Basket.step(edit self, seconds: F32) {
  claim every id: Int { @lent(id) == (old self).lent(id) }

  for edit ball in @on_top { ball.step(seconds) }
  for edit ball in @returning { ball.step(seconds) }
  while @returning.find_where(ball => (ball.at - ball.goal).length() < 6) is some(arrived) {
    @buried.push(@returning.remove(arrived))
  }
}

// Brings a ball up to the top of the heap. A new one is very roughly of the length that's given.
fn Basket.dig(edit self, at: Vec2, about: Int) -> Leftover {
  if @buried.find_last_where(ball => not @reserved.has(ball.id)) is some(place) {
    return Leftover { ..@buried.remove(place), at, goal: at, radius: 0, lift: 0 }
  }

  // A color goes to the back of the line once it's used, so they all get their turn.
  color = @palette.remove(@rng.below(3))
  @palette.push(color)
  yarn = Yarn { color, second_ply: color.mix(undyed, if @rng.chance(0.12) { 0.4 } else { 0 }) }
  length = (about * @rng.between(50, 160) / 100).clamp(shortest_ball, longest_ball)
  id = @first_lengths.size
  @first_lengths.push(length)
  Leftover { id, yarn, length, at, goal: at, turn: F32(@rng.float()) * 20 }
}
