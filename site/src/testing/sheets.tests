// Draws on a sheet and lets it be knitted, with no page round it.
import math { pi, tau }
import shading { Vec2, direction, vec2 }
import ../fit/gauge { Gauge }
import ../play/world { World }

// An oval round (180, 120), with one stroke for its back and another for its belly.
pub fn hoop() -> List<List<Vec2>> {
  List.filled_by(2, half => List.filled_by(17, step => {
    vec2(180, 120) + direction(pi * (F32(1 - half) + F32(step) / 16)) * vec2(90, 60)
  }))
}

// The same oval in one closed stroke.
pub fn egg() -> List<Vec2> {
  List.filled_by(33, step => vec2(180, 120) + direction(tau * F32(step) / 32) * vec2(90, 60))
}

pub fn draw(edit world: World, stroke: [Vec2]) {
  world.drag_crayon(stroke)
  world.lift_crayon(:color_in)
}

pub fn sheet_with(strokes: [List<Vec2>], sheet_number: Int = 0) -> World {
  var world = World(:wide, sheet_number)
  for stroke in strokes { draw(edit world, stroke) }
  world
}

// Each frame is a tenth of a second.
pub fn pass_time(edit world: World, time: Duration) {
  for _ in 0..time.ms() / 100 { world.step(0.1) }
}

// The deadline is by the sheet's own clock, which starts when it's made.
pub fn knit_until(edit world: World, is_enough: fn(World) -> Bool, deadline: Duration = 5m) {
  while not is_enough(world) {
    world.step(0.1)
    expect world.time * 1000 < F64(deadline.ms())
  }
}

pub fn dress(edit world: World, deadline: Duration = 5m) {
  knit_until(edit world, now => now.is_dressed(), deadline: deadline)
}

// What a generated test has a person do to a sheet.
pub type Deed =
  | draw(from: (u8, u8), to: (u8, u8))
  | tap(x: u8, y: u8)
  | choose_ball
  | snip
  | undo
  | set_gauge(Gauge)
  | wait(tenths: u8)

// If there's a `root`, every stroke starts from there, so that it's a limb.
pub fn Deed.carry_out(self, edit world: World, root: Vec2? = none) {
  match self {
    :draw((x, y), (to_x, to_y)) => draw(edit world, [root else place(x, y), place(to_x, to_y)])
    :tap(x, y) => world.tap(place(x, y))
    :choose_ball => _ = world.tap_ball(world.basket.center)
    :snip => if world.needles().first() is some(pair) { _ = world.tap_ball(pair.ball.at) }
    :undo => world.undo()
    :set_gauge(gauge) => world.set_gauge(gauge)
    :wait(tenths) => pass_time(edit world, 100ms * Int(tenths))
  }
}

fn place(x: u8, y: u8) -> Vec2 { vec2(F32(x), F32(y)) }
