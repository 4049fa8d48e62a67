// The last few sheets, which lie small on the table and can be picked up again.
import shading { Quad, Vec2, mix, smoothstep, vec2 }
import ./stage { Stage }
import ./world { World }

pub const most_sheets = 2

// The newest sheet is first. `age` is the seconds since it was put away, and `moving` counts
// it and those that it pushed along.
pub type Album { pub readonly sheets: List<World> = [], age: F32 = 0, moving: Int = 0 }
  claim @sheets.size <= most_sheets

pub fn Album.new() -> Album { Album {} }

// These are lying there already, and don't shrink into place.
pub fn Album.of(take sheets: List<World>) -> Album {
  sheets.truncate(most_sheets)
  Album { sheets }
}

pub fn Album.revise(edit self, change: fn(edit World)) {
  for edit sheet in @sheets { change(edit sheet) }
}

pub fn Album.pick(edit self, is_wanted: fn(World) -> Bool) -> World? {
  @sheets.remove(try @sheets.find_where(is_wanted))
}

// A creature that's put away half dressed still gets the rest of its cardigan.
pub fn Album.step(edit self, seconds: F32) {
  @age += seconds
  for edit sheet in @sheets { sheet.step(seconds) }
}

// If there's no room, the oldest of the show's animals goes, even if that's this one.
pub fn Album.lay_down(edit self, sheet: World) {
  // Nothing would lift the crayon afterward.
  proved require sheet.drawing.stroke.is_empty()

  claim if sheet.is_hand_drawn and not sheet.drawing.body.is_empty() {
    @sheets.size > 0 and identical(@sheets[0], sheet)
  }

  // A person's drawing only makes way for another of theirs, and only if they fill the album.
  spec is_full =
    sheet.is_hand_drawn and (old @sheets).count(small => small.is_hand_drawn) == most_sheets
  claim every small in old @sheets {
    if small.is_hand_drawn and not is_full {
      any still in @sheets { identical(still, small) }
    }
  }

  if sheet.drawing.body.is_empty() { return }
  var gap = @sheets.size
  if @sheets.size == most_sheets {
    animal = @sheets.find_last_where(small => not small.is_hand_drawn)
    if animal is none and not sheet.is_hand_drawn { return }
    gap = animal else (most_sheets - 1)
    @sheets.remove(gap)
  }

  @sheets.insert(0, sheet)
  (@age, @moving) = (0, gap + 1)
}

pub fn Album.pick_under(edit self, finger: Vec2, stage: Stage) -> World? {
  for place in 0..@sheets.size {
    if (finger - center_of(place, stage)).max_abs_component() < 36 { return @sheets.remove(place) }
  }

  none
}

// A sheet that has just been put away shrinks into the first place, and pushes the other along.
pub fn Album.quad(self, place: Int, stage: Stage) -> Quad {
  extent = @sheets[place].drawing.body.extent()
  small = 1 / (extent / vec2(82, 64)).max_abs_component()
  settled = if place < @moving { smoothstep(0, 0.7, @age) } else { 1 }
  (from, from_scale) = if place == 0 {
    (extent / 2, F32(1))
  } else {
    (center_of(place - 1, stage), small)
  }

  tilt = if @sheets[place].sheet_number % 2 == 0 { F32(-0.06) } else { 0.05 }
  Quad.rectangle(
    from.mix(center_of(place, stage), settled),
    extent * mix(from_scale, small, settled),
    tilt * settled,
  )
}

fn center_of(place: Int, stage: Stage) -> Vec2 {
  match stage {
    :wide => vec2(-54, 34 + 70 * F32(place))
    :tall => vec2(143 + 86 * F32(place), 384)
  }
}
