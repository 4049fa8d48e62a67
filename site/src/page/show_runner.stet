// The show, for as long as it's running. It stops as soon as a person draws, so that it never
// clears their work away.
import shading { Vec2 }
import ../play/creatures { Species }
import ../play/show { Show }
import ../play/world { World }

var running: Show? = none
var latest_species = Species.octopus

pub fn open_with(edit sheet: World) { @running = Show.opening(edit sheet) }

pub fn next_species() -> Species { @latest_species.next() }

// The sheet should be blank.
pub fn start(species: Species, sheet: World) {
  @latest_species = species
  @running = Show(species, Random.below(1_000_000), sheet)
}

pub fn step(seconds: F32, edit sheet: World) {
  if edit @running is some(running) { running.step(seconds, edit sheet) }
}

// The show's strokes are never colored in, and nor is one that's cut short.
pub fn stop(edit sheet: World) {
  if @running.take() is not none { sheet.lift_crayon(:leave_as_line) }
}

pub fn is_over() -> Bool { @running?.is_over() == true }
pub fn crayon_tip() -> Vec2? { @running?.crayon_tip() }
