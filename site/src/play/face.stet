// The creature's face. It pokes through the collar wherever that's put, watches the needles, and
// cheers up as it gets warm.
import shading { Vec2, mix, saturate }
import ../fit/body { Body, Dab }
import ./stage { Stage }

// `gaze` is no longer than 1. `warmth` goes from 0 when it's bare to 1 when it's dressed.
pub data Face { at: Vec2 = Vec2.zero(), radius: F32 = 0, gaze: Vec2 = Vec2.zero(), warmth: F32 = 0 }

// Where the face is. It's only a guess until a collar is put round it.
pub type Opening = nowhere | guessed(Dab) | collared(Dab)

pub fn Opening.collar(self) -> Dab? {
  if self is :collared(dab) { dab } else { none }
}

pub fn Opening.place(self) -> Dab? {
  if self is :guessed(dab) | :collared(dab) { dab } else { none }
}

// A finger is blunt, so a collar may slide this far from a tap to find more room.
const slide: F32 = 7

const narrowest: F32 = 13
const widest: F32 = 26

// The opening that a face needs at about this place, or none if the place is off the body.
pub fn opening_near(body: Body, place: Vec2) -> Dab? {
  room = try body.roomiest_near(place, slide)
  is_on_another_limb = body.covers(place) and not body.connects(place, room.at)
  opening_in(if is_on_another_limb { Dab { at: place, radius: 0 } } else { room })
}

// Where the face goes until it's given a collar.
pub fn likeliest_opening(body: Body) -> Dab? {
  opening_in(try body.roomiest_near(Vec2.zero(), body.extent().length()))
}

fn opening_in(room: Dab) -> Dab {
  Dab { at: room.at, radius: (room.radius * 0.6).clamp(narrowest, widest) }
}

// Whether a tap on this stage's sheet could have made it.
pub fn is_opening(dab: Dab, stage: Stage) -> Bool {
  narrowest <= dab.radius <= widest
    and 0 <= dab.at.x <= F32(stage.sheet_width)
    and 0 <= dab.at.y <= F32(stage.sheet_height)
}

// With no `home`, the face shrinks away.
pub fn Face.step(edit self, seconds: F32, home: Dab?, sight: Vec2?, warmth: F32) {
  ease = saturate(seconds * 8)
  if home is some(opening) {
    @at = if @radius < 1 { opening.at } else { @at.mix(opening.at, ease) }
  }

  @radius = mix(@radius, home?.radius else 0, ease)

  toward = (sight else @at) - @at
  @gaze = @gaze.mix(toward / max(toward.length(), 25), ease)
  @warmth = mix(@warmth, warmth, saturate(seconds * 3))
}
