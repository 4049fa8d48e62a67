// A ball of leftover yarn, as a thing that rolls about on the table.
import shading { Rgb, Vec2, mix, saturate }
import ./keepsake { KeptBall }

// A yarn has two plies, which are the same color unless it's marled.
pub data Yarn { color: Rgb, second_ply: Rgb }

pub fn Yarn.dimmed(self, light: F32) -> Yarn {
  Yarn { color: @color * light, second_ply: @second_ply * light }
}

// A ball keeps its `id` wherever it goes, and `length` is in centimeters. It hops toward its
// `goal`, and `lift` is how high it is, from 0 to 1. `turn` is the angle that it has rolled
// through.
pub data Leftover {
  id: Int,
  yarn: Yarn,
  length: Size,
  at: Vec2,
  goal: Vec2,
  radius: F32 = 0,
  lift: F32 = 0,
  turn: F32,
  spin: F32 = 0,
}

// The claims follow one ball at a time. These give the centimeters of its yarn that are in a place.
// Everywhere, yarn that's `left` is still on the ball, and yarn that's `used` is in stitches.
pub spec fn Leftover.yarn_left(self, id: Int) -> Int {
  if @id == id { @length } else { 0 }
}

pub spec fn yarn_among(balls: [Leftover], id: Int) -> Int { balls.sum(ball => ball.yarn_left(id)) }

// Some of a ball's yarn, wherever it has gone.
pub data Portion { id: Int, length: Size }

pub spec fn yarn_in(portions: [Portion], id: Int) -> Int {
  portions.sum(portion => if portion.id == id { portion.length } else { 0 })
}

pub fn Leftover.portion(self) -> Portion { Portion { id: @id, length: @length } }

// Whether the portions come to just what each ball held, and none is from any other ball.
pub fn add_up_to(portions: [Portion], take held: List<Size>) -> Bool {
  claim if result {
    every id: Int { yarn_in(portions, id) == ((old held).get(id) else 0) }
  }

  for done, portion in portions {
    invariant every id: Int {
      yarn_in(portions[..done], id) + (held.get(id) else 0) == ((old held).get(id) else 0)
    }

    if not (0 <= portion.id < held.size) or held[portion.id] < portion.length { return false }
    held[portion.id] -= portion.length
  }

  held.all(missing => missing == 0)
}

// This is none unless all of `parts` are among the portions.
pub fn without(take portions: List<Portion>, parts: [Portion]) -> List<Portion>? {
  claim if result is some(rest) {
    every id: Int {
      yarn_in(rest, id) + yarn_in(parts, id) == yarn_in(old portions, id)
    }
  }

  for part in reverse parts {
    portions.remove(try portions.find_last_where(it => it == part))
  }

  portions
}

// A ball's volume goes with its length of yarn.
pub fn Leftover.full_radius(self) -> F32 { 1.6 * F32(@length + 1).pow(1.0 / 3.0) }

pub fn Leftover.kept(self) -> KeptBall { KeptBall { id: @id, yarn: @yarn, length: @length } }

pub fn Leftover.restored(kept: KeptBall, at: Vec2) -> Leftover {
  ball = Leftover {
    id: kept.id,
    yarn: kept.yarn,
    length: kept.length,
    at,
    goal: at,
    turn: F32(kept.id),
  }

  Leftover { ..ball, radius: ball.full_radius() }
}

pub fn Leftover.is_under(self, finger: Vec2) -> Bool { (finger - @at).length() < @radius + 2 }

// Pulling yarn off a ball sets it spinning.
pub fn Leftover.unwind_to(edit self, length: Size) {
  @spin = min(@spin + F32(@length - length) / @full_radius(), 9)
  @length = length
}

pub fn Leftover.step(edit self, seconds: F32) {
  claim @id == old @id and @length == old @length

  distance = (@goal - @at).length()
  travel = min(distance, min(distance * 6, 520) * seconds)
  @at += (@goal - @at).normalize_or_zero() * travel
  @lift = mix(@lift, saturate(distance / 70), saturate(seconds * 14))
  @turn += @spin * seconds + travel * 0.03
  @spin *= 1 - saturate(seconds * 2.5)
  @radius = mix(@radius, @full_radius(), saturate(seconds * 7))
}
