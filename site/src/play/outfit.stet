// What a creature has on.
import ./knitter { Knitter }

// A cardigan is worn from when it's begun, and outgrown when its body, collar or gauge changes.
// It's then only seen being unraveled, and the creature is bare until the next is begun.
pub type Outfit = bare | wearing(Knitter) | unraveling(Knitter)

pub fn Outfit.worn(self) -> read Knitter? {
  if self is :wearing(knitter) { knitter } else { none }
}

// The cardigan that can be seen, even if it's being unraveled.
pub fn Outfit.in_sight(self) -> read Knitter? {
  if self is :wearing(knitter) | :unraveling(knitter) { knitter } else { none }
}

pub fn Outfit.outgrow(edit self) {
  self = match replace(edit self, :bare) {
    :bare => :bare
    :wearing(knitter) | :unraveling(knitter) => :unraveling(knitter)
  }
}
