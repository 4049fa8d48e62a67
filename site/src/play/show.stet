// What happens when nobody is playing. A crayon draws a creature and taps its collar, the creature
// gets some time to enjoy its cardigan, and then it's the next one's turn. That never comes if a
// person has played with this one.
import shading { Vec2 }
import ./creatures { Creature, Species }
import ./world { World }

// In cells a second.
const crayon_speed: F32 = 520

const seconds_to_admire: F32 = 10

// While it's drawing, the numbers are those of the next stroke and dab.
type Act = drawing(Int, Int) | tapping | leaving | watching

pub type Show { creature: Creature, act: Act = :drawing(0, 0), crayon: Vec2, admired: F32 = 0 }

// The world should have a blank sheet.
pub fn Show.new(species: Species, seed: Int, world: World) -> Show {
  sheet = world.drawing.body.extent()
  Show { creature: Creature(species, seed, sheet), crayon: offstage(world) }
}

// The page opens on an octopus whose first few rows are already knitted.
pub fn Show.opening(edit world: World) -> Show {
  var show = Show(:octopus, 1, world)
  while show.act != :watching { show.step(1, edit world) }
  for _ in 0..75 { world.step(0.1) }
  show
}

pub fn Show.crayon_tip(self) -> Vec2? {
  if @act == :watching { none } else { @crayon }
}

pub fn Show.is_over(self) -> Bool { @admired > seconds_to_admire }

pub fn Show.step(edit self, seconds: F32, edit world: World) {
  claim if old world.is_played_with { not @is_over() }

  @admired = if world.is_dressed() and not world.is_played_with { @admired + seconds } else { 0 }

  var travel = crayon_speed * seconds
  while @goal(world) is some(goal) {
    distance = (goal - @crayon).length()
    if distance > travel {
      @crayon = @crayon.mix(goal, travel / distance)
      return
    }

    travel -= distance
    @crayon = goal
    @arrive(edit world)
  }
}

fn offstage(world: World) -> Vec2 { world.drawing.body.extent() * 1.6 }

fn Show.goal(self, world: World) -> Vec2? {
  match @act {
    :drawing(stroke, dab) => @creature.strokes[stroke][dab].at
    :tapping => @creature.collar()
    :leaving => offstage(world)
    :watching => none
  }
}

fn Show.arrive(edit self, edit world: World) {
  match @act {
    :drawing(stroke, dab) => @act = @draw_dab(stroke, dab, edit world)
    :tapping => {
      if world.opening is not :collared(_) { world.place_collar(@crayon) }
      @act = :leaving
    }
    :leaving | :watching => @act = :watching
  }
}

// Returns what comes next.
fn Show.draw_dab(self, stroke: Int, dab: Int, edit world: World) -> Act {
  world.press_crayon(@creature.strokes[stroke][dab])
  if dab + 1 < @creature.strokes[stroke].size { return :drawing(stroke, dab + 1) }
  world.lift_crayon(:leave_as_line)
  if stroke + 1 < @creature.strokes.size { :drawing(stroke + 1, 0) } else { :tapping }
}
