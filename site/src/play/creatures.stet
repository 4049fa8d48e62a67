// The awkward animals that the crayon draws by itself. No two come out quite the same.
import math { pi, tau }
import random { Rng }
import shading { Vec2, direction, mix, vec2 }
import ../fit/body { Body, Dab }

pub table Species | title: Str {
  octopus         | "an Octopus"
  giraffe         | "a Giraffe with Extra Legs"
  starfish        | "a Lopsided Starfish"
  crab            | "a Crab"
  doughnut        | "a Walking Doughnut"
  moose           | "a Moose, Antlers and All"
  caterpillar     | "a Caterpillar"
}

pub fn Species.next(self) -> Species { Species.all[(Int(self) + 1) % Species.all.size] }

// The collar goes where the first stroke begins.
pub type Creature { pub readonly strokes: List<List<Dab>> = [], rng: Rng }

pub fn Creature.new(species: Species, seed: Int, sheet: Vec2) -> Creature {
  var creature = Creature { rng: random.new(seed) }
  match species {
    :octopus => creature.octopus()
    :giraffe => creature.giraffe()
    :starfish => creature.starfish()
    :crab => creature.crab()
    :doughnut => creature.doughnut()
    :moose => creature.moose()
    :caterpillar => creature.caterpillar()
  }

  creature.fit_to(sheet)
  creature
}

pub fn Creature.collar(self) -> Vec2 { @strokes[0][0].at }

pub fn Creature.paint_on(self, edit body: Body) {
  for stroke in @strokes { body.paint_stroke(stroke) }
}

// ## The species

const down: F32 = pi / 2
const up: F32 = -pi / 2
const sides: [F32; 2] = [-1, 1]

fn Creature.octopus(edit self) {
  @lump(vec2(0, -38), 46, vec2(0, 0), 38)
  for side in sides {
    for arm in 0..4 {
      heading = down + side * (0.21 + 0.46 * F32(arm))
      length = 98 + 17 * F32(arm) + @jitter(8)
      curl = side * (0.5 + 0.7 * F32(arm) + @jitter(0.2))
      @limb(direction(heading) * 30, heading, length, 12, curl: curl, wave: side * 0.45)
    }
  }
}

fn Creature.giraffe(edit self) {
  @lump(vec2(-105, -95), 25, vec2(-142, -85), 13)
  @lump(vec2(-100, -90), 14, vec2(-48, 0), 19)
  @lump(vec2(-35, 8), 30, vec2(85, 12), 31)
  for side in sides { @limb(vec2(-103 + side * 9, -108), up + side * 0.3, 36, 6) }
  legs = 5 + @rng.below(2)
  for leg in 0..legs {
    share = F32(leg) / F32(legs - 1)
    @limb(vec2(mix(-45, 97, share), 28), down + 0.35 - 0.7 * share, 78, 9, curl: @jitter(0.4))
  }

  @limb(vec2(105, 0), -0.5, 95, 8, curl: -2, wave: 0.4)
}

fn Creature.starfish(edit self) {
  @lump(vec2(0, 0), 42, vec2(0, 0), 42)
  arms = 5 + @rng.below(4)
  for arm in 0..arms {
    heading = up + tau * (F32(arm) + @jitter(0.1)) / F32(arms)
    length = 90 + 45 * heading.cos().abs() + @jitter(18)
    @limb(direction(heading) * 22, heading, length, 22, curl: 0.7 + @jitter(0.7), wave: 0.15)
  }
}

fn Creature.crab(edit self) {
  for side in sides {
    @lump(vec2(0, -8), 40, vec2(side * 36, 8), 36)
    for leg in 0..3 {
      heading = down - side * (0.7 + 0.5 * F32(leg))
      root = vec2(side * 36, 12) + direction(heading) * 26
      @limb(root, heading, 70 + 25 * F32(leg), 9, curl: side * (1.1 + @jitter(0.2)))
    }

    wrist = vec2(side * 108, -68 + @jitter(12))
    @lump(vec2(side * 45, -10), 10, wrist, 13)
    for jaw in sides {
      @limb(wrist, up + side * 0.5 + jaw * 0.85, 60, 13, curl: -jaw * 1.5)
    }
  }
}

fn Creature.doughnut(edit self) {
  @strokes.push(List.filled_by(81, step => {
    around = direction(up + tau * F32(step) / 80)
    Dab { at: around * vec2(66, 54), radius: 26 - 6 * around.y }
  }))

  for side in sides {
    @limb(vec2(side * 80, 0), down - side * 1.5, 100, 11, curl: side * @jitter(2.2), wave: 0.3)
    @limb(vec2(side * 32, 58), down - side * 0.2, 80, 12, curl: -side * 1.5)
  }
}

fn Creature.moose(edit self) {
  @lump(vec2(0, 0), 30, vec2(0, 30), 22)
  @lump(vec2(12, 58), 26, vec2(105, 56), 27)
  for leg in 0..4 {
    @limb(vec2(2 + 37 * F32(leg), 70), down + 0.15 - 0.1 * F32(leg), 56, 10, curl: @jitter(0.5))
  }

  for side in sides {
    beam = @limb(vec2(side * 18, -14), up + side * 1.35, 140, 10, curl: -side * 0.8)
    for tine in 1..4 {
      @limb(beam[beam.size * tine * 2 / 9].at, up + side * 0.1 * F32(tine), 56 + @jitter(8), 8)
    }
  }
}

fn Creature.caterpillar(edit self) {
  @lump(vec2(0, 0), 35, vec2(10, 30), 24)
  for side in sides {
    @limb(vec2(side * 14, -24), up + side * 0.3, 60, 7, curl: side * 1.4)
  }

  hump = 26 + @jitter(6)
  spine = List.filled_by(64, step => {
    along = F32(step) * 4
    Dab { at: vec2(15 + along, 45 + hump * (along / 38).sin()), radius: 25 - along / 36 }
  })

  @strokes.push(spine)
  for foot in 0..8 {
    @limb(spine[foot * 9].at, down, 66, 8, curl: 0.6 + @jitter(0.3))
  }
}

// ## Their parts

fn Creature.jitter(edit self, most: F32) -> F32 { mix(-most, most, F32(@rng.float())) }

fn Creature.lump(edit self, from: Vec2, from_radius: F32, to: Vec2, to_radius: F32) {
  @strokes.push(List.filled_by(21, step => {
    share = F32(step) / 20
    Dab { at: from.mix(to, share), radius: mix(from_radius, to_radius, share) }
  }))
}

// A limb tapers to its tip. It turns by `curl`, mostly near the end, and snakes by `wave`.
fn Creature.limb(
  edit self,
  root: Vec2,
  heading: F32,
  length: F32,
  radius: F32,
  curl: F32 = 0,
  wave: F32 = 0,
) -> ignorable List<Dab> {
  var at = root, dabs = List<Dab>()
  for step in 0..=32 {
    share = F32(step) / 32
    dabs.push(Dab { at, radius: mix(radius, 6, share) })
    at += direction(heading + curl * share.powi(3) + wave * (share * tau).sin()) * (length / 32)
  }

  @strokes.push(dabs)
  dabs
}

// Centers the creature on the sheet, and stretches it a little to use the room.
fn Creature.fit_to(edit self, sheet: Vec2) {
  var low = @collar(), high = @collar()
  for stroke in @strokes {
    for dab in stroke {
      (low, high) = (low.min(dab.at - dab.radius), high.max(dab.at + dab.radius))
    }
  }

  room = (sheet - 22) / (high - low)
  scale = min(room.x, room.y)
  stretch = room.min(vec2(scale, scale) * 1.35)
  for edit stroke in @strokes {
    for edit dab in stroke {
      dab = Dab {
        at: (dab.at - low.mix(high, 0.5)) * stretch + sheet / 2,
        radius: dab.radius * scale,
      }
    }
  }
}
