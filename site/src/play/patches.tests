// What a tap does to the drawing, set beside a plain flood of the paper under it.
import random { Rng }
import shading { Vec2, vec2 }
import ../fit/body { Body, cell_of, middle_of }
import ../fit/sketches { bow, hollow_outline }
import ../fit/survey { has_hole }
import ../testing/sheets { hoop, knit_until, sheet_with }
import ./world { World }

// The bare cells that can be reached from one. There are none if the sheet's edge can be too.
fn patch_round(body: Body, start: (Int, Int)) -> Set<(Int, Int)> {
  var patch = Set<(Int, Int)>(), next = Deque<(Int, Int)>()
  next.push_back(start)
  while next.pop_front() is some((x, y)) {
    if not (0 <= x < body.width and 0 <= y < body.height) { return Set() }
    if body.has_cell(x, y) or patch.has((x, y)) { continue }
    patch.add((x, y))
    for side in [(x - 1, y), (x + 1, y), (x, y - 1), (x, y + 1)] { next.push_back(side) }
  }

  patch
}

fn depth_at(body: Body, x: Int, y: Int) -> F32 { body.depths[y * body.width + x] }

// Paper that's shut in, and nowhere a whole cell wide, is hidden under the outline.
fn is_speck(body: Body, cell: (Int, Int)) -> Bool {
  patch = patch_round(body, cell)
  patch.size > 0 and patch.all(((x, y)) => depth_at(body, x, y) >= -0.5)
}

// A place that's between the two ends of a creature's back, or as near as can be to a line.
fn somewhere_to_tap(body: Body, back: [Vec2], edit rng: Rng) -> Vec2 {
  var at = back[0].mix(back[back.size - 1], F32(rng.float()))
  if rng.chance(0.5) { return at }
  step = vec2(0, if rng.chance(0.5) { 1 } else { -1 })
  while body.is_on_sheet(at + step) and not body.covers(at + step) { at += step }
  at
}

test "a tap colors in the patch that's shut in round it, and no other" (seed: u32) {
  set_time_limit(120s)
  var rng = random.new(seed)
  strokes = hollow_outline(edit rng)
  var world = sheet_with(strokes)
  for _ in 0..3 {
    before = copy world
    at = somewhere_to_tap(before.drawing.body, strokes[0], edit rng)
    patch = patch_round(before.drawing.body, (cell_of(at.x), cell_of(at.y)))
    world.tap(at)
    if patch.size == 0 {
      expect world.drawing == before.drawing
      continue
    }

    expect_only(patch, before.drawing.body, world.drawing.body)
    expect world.opening.collar() is some(collar)
      and if before.opening.collar() is some(same) {
        collar == same
      } else {
        (collar.at - at).length() <= 7
      }

    var undone = copy world
    undone.undo()
    expect undone.drawing.body == before.drawing.body
  }
}

fn expect_only(patch: Set<(Int, Int)>, before: Body, after: Body) {
  for y in 0..before.height {
    for x in 0..before.width {
      if before.has_cell(x, y) or patch.has((x, y)) {
        expect after.has_cell(x, y)
      } else if after.has_cell(x, y) {
        expect is_speck(before, (x, y))
      }
    }
  }
}

// The outline shows wherever a cell is less than 1.25 deep, which should only be near the paper.
fn has_stray_line(body: Body) -> Bool {
  for y in 0..body.height {
    for x in 0..body.width {
      if body.has_cell(x, y) and depth_at(body, x, y) < 1.25 {
        if body.share_covered(middle_of(x, y), 4) == 1 { return true }
      }
    }
  }

  false
}

test "a hoop is colored in with no line or speck left inside, wherever it's tapped" {
  var world = sheet_with(hoop())
  expect has_hole(world.drawing.body)
  world.tap(each(vec2(180, 120), vec2(180, 68.5), vec2(103, 120)))
  expect not has_hole(world.drawing.body) and not has_stray_line(world.drawing.body)
}

test "nor is any left in a sharp corner" {
  (nose, tail) = (vec2(40, 100), vec2(320, F32(each(100, 117, 151))))
  bulge = F32(each(15, 22, 35, 60))
  var world = sheet_with([bow(nose, tail, bulge), bow(tail, nose, bulge)])
  world.tap(nose.mix(tail, 0.5))
  expect not has_hole(world.drawing.body) and not has_stray_line(world.drawing.body)
}

// It only dances in full once it's warm.
fn warm_up(edit world: World) {
  knit_until(edit world, now => now.is_dressed() and now.face.warmth >= 0.99)
}

fn stitches_near(world: World, place: Vec2) -> Int {
  rows = world.outfit.worn()?.pattern.rows else []
  rows.sum(row => row.count(stitch => (stitch.at - place).length() < 5))
}

test "a doughnut's cardigan is knitted again to cover its middle, and Undo brings the first back" {
  var world = sheet_with(hoop())
  world.tap(vec2(92, 120))
  warm_up(edit world)
  doughnut = copy world
  expect not world.drawing.body.covers(vec2(180, 120)) and stitches_near(world, vec2(180, 120)) == 0

  world.tap(vec2(180, 120))
  expect not world.is_dressed()
  warm_up(edit world)
  expect world.opening == doughnut.opening and stitches_near(world, vec2(180, 120)) > 0

  world.undo()
  expect world.is_dressed()
  expect world.drawing.body == doughnut.drawing.body
  expect world.outfit.worn()?.stitches_made() == doughnut.outfit.worn()?.stitches_made()
}

test "a tap colors in the patch that's seen under it, at any moment of the dance" {
  var world = sheet_with(hoop() + [[vec2(180, 60), vec2(180, 180)]])
  world.tap(vec2(92, 120))
  warm_up(edit world)
  var beside_line = vec2(180.5, 120.5)
  while world.drawing.body.covers(beside_line) { beside_line.x += 1 }

  for _ in 0..20 {
    world.step(0.1)
    var inside = copy world, on_line = copy world
    inside.tap(world.dance().moved(beside_line))
    expect inside.drawing.body.covers(vec2(225, 120)) and inside.opening == world.opening
    expect not inside.drawing.body.covers(vec2(135, 120))
    on_line.tap(world.dance().moved(beside_line - vec2(1, 0)))
    expect on_line.drawing == world.drawing and on_line.opening != world.opening
  }
}

test "a tap on the cloth colors in nothing, though the dance swings a patch under it" {
  var world =
    sheet_with([[vec2(20, 100), vec2(366, 100), vec2(366, 200)], [vec2(20, 100), vec2(366, 200)]])
  world.tap(vec2(20, 100))
  warm_up(edit world)
  for _ in 0..20 {
    world.step(0.1)
    world.tap(vec2(360.5, 150))
    expect not world.drawing.body.covers(vec2(340, 150))
  }

  world.tap(vec2(340, 150))
  expect world.drawing.body.covers(vec2(340, 150))
}
