// What a tap does to the drawing, set beside a plain flood of the paper under it.
import random { Rng }
import shading { Vec2, vec2 }
import ../fit/body { Body, cell_of, middle_of }
import ../fit/sketches { hollow_outline }
import ./world { World }

fn sheet_with(strokes: [List<Vec2>]) -> World {
  var world = World(:wide, 0)
  for stroke in strokes {
    for at in stroke { world.drag_crayon(at) }
    world.lift_crayon(true)
  }

  world
}

// The bare cells that can be reached from one. There are none if the sheet's edge can be too.
fn patch_round(body: Body, start: (Int, Int)) -> Set<(Int, Int)> {
  var patch = Set<(Int, Int)>(), next = Deque<(Int, Int)>()
  next.push_back(start)
  while next.pop_front() is some((x, y)) {
    if not (0 <= x < body.width and 0 <= y < body.height) { return Set() }
    if body.has_cell(x, y) or patch.has((x, y)) { continue }
    patch.add((x, y))
    for side in [(x - 1, y), (x + 1, y), (x, y - 1), (x, y + 1)] { next.push_back(side) }
  }

  patch
}

fn depth_at(body: Body, x: Int, y: Int) -> F32 { body.depths[y * body.width + x] }

// Paper that's shut in, and nowhere a whole cell wide, is hidden under the outline.
fn is_speck(body: Body, cell: (Int, Int)) -> Bool {
  patch = patch_round(body, cell)
  patch.size > 0 and patch.all(((x, y)) => depth_at(body, x, y) >= -0.5)
}

// A place that's between the two ends of a creature's back, or as near as can be to a line.
fn somewhere_to_tap(body: Body, back: [Vec2], edit rng: Rng) -> Vec2 {
  var at = back[0].mix(back[back.size - 1], F32(rng.float()))
  if rng.chance(0.5) { return at }
  step = vec2(0, if rng.chance(0.5) { 1 } else { -1 })
  while body.is_on_sheet(at + step) and not body.covers(at + step) { at += step }
  at
}

test "a tap colors in the patch that's shut in round it, and no other" (seed: u32) {
  set_time_limit(120s)
  var rng = random.new(seed)
  strokes = hollow_outline(edit rng)
  var world = sheet_with(strokes)
  for _ in 0..3 {
    before = copy world
    at = somewhere_to_tap(before.drawing.body, strokes[0], edit rng)
    patch = patch_round(before.drawing.body, (cell_of(at.x), cell_of(at.y)))
    world.tap(at)
    if patch.size == 0 {
      expect world.drawing == before.drawing
      continue
    }

    expect_only(patch, before.drawing.body, world.drawing.body)
    expect world.has_collar
      and world.opening is some(collar)
      and if before.has_collar { collar == before.opening } else { (collar.at - at).length() <= 7 }

    var undone = copy world
    undone.undo()
    expect undone.drawing.body == before.drawing.body
  }
}

fn expect_only(patch: Set<(Int, Int)>, before: Body, after: Body) {
  for y in 0..before.height {
    for x in 0..before.width {
      if before.has_cell(x, y) or patch.has((x, y)) {
        expect after.has_cell(x, y)
      } else if after.has_cell(x, y) {
        expect is_speck(before, (x, y))
      }
    }
  }
}
