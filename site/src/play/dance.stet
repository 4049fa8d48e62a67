// A creature that's dressed waves its limbs. The body and its knitting aren't changed, but are seen
// through a ripple that grows with the distance from the face.
import shading { Vec2, sin, smoothstep, vec2 }

// `reach` is how far the limbs swing, in cells.
pub data Dance { center: Vec2, time: F32, reach: F32 }

// The place on the creature that's seen at this place on the sheet.
pub fn Dance.source_of(self, seen: Vec2) -> Vec2 { seen - @shift_at(seen) }

// Where a place on the creature is seen. Each guess is several times closer than the last.
pub fn Dance.moved(self, place: Vec2) -> Vec2 {
  var seen = place
  for _ in 0..4 { seen = place + @shift_at(seen) }
  seen
}

fn Dance.shift_at(self, seen: Vec2) -> Vec2 {
  offset = seen - @center
  wave = vec2(
    sin(offset.y * 0.04 + offset.x * 0.012 - @time * 3.1),
    sin(offset.x.abs() * 0.04 + offset.x * 0.008 - @time * 3.7),
  )
  wave * (@reach * smoothstep(28, 120, offset.length()))
}
