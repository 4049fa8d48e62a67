// A person's stroke, whether the pointer or the keys are drawing it.
import shading { Vec2 }
import ../play/world { Ending }
import ./session { Deed }

// The part that isn't on the sheet yet, since a finger is waiting or it hasn't reached the paper.
// It belongs to the hand, and so it outlasts a change of sheet.
var undrawn: List<Vec2> = []

pub fn is_under_way() -> Bool { session.world.is_being_drawn_on() or not @undrawn.is_empty() }

pub fn extend(to: Vec2) { @undrawn.push(to) }

// Puts all of it on the sheet, unless it's only a slip on the cloth so far.
pub fn draw() {
  if not @undrawn.is_empty() and session.draw(@undrawn) { @undrawn.clear() }
}

pub fn forget_undrawn() { @undrawn.clear() }

// Whatever the hand does as it's lifted is stored along with the stroke.
pub fn end(ending: Ending, then: Deed? = none) {
  forget_undrawn()
  var deeds: List<Deed> = [:end_stroke(ending)]
  if then is some(deed) { deeds.push(deed) }
  session.carry_out(deeds)
}
