// Finding room for a face.
part of body

// The largest circle that fits on the body with its center within `reach` of a place, roughly.
pub fn Body.roomiest_near(self, place: Vec2, reach: F32) -> Dab? {
  var best: Dab? = none
  for index, room in @clearances() {
    if room <= (best?.radius else 0) { continue }
    at = middle_of(index % @width, index / @width)
    if (at - place).length() <= reach { best = Dab { at, radius: room } }
  }

  best
}

// Each cell's distance from the nearest one that's bare. One sweep carries distances down the
// sheet, and another carries them back up.
fn Body.clearances(self) -> List<F32> {
  var room = @depths.map(depth => if depth > 0 { F32(@width) } else { F32(0) })
  for index in 0..room.size { @carry_clearance(edit room, index, -1) }
  for index in reverse 0..room.size { @carry_clearance(edit room, index, 1) }
  room
}

fn Body.carry_clearance(self, edit room: [F32], index: Int, back: Int) {
  if room[index] == 0 { return }
  (x, y) = (index % @width, index / @width)
  for (dx, dy) in [(back, 0), (-1, back), (0, back), (1, back)] {
    beside = if @has_cell(x + dx, y + dy) { room[index + dy * @width + dx] } else { 0 }
    room[index] = min(room[index], beside + F32(dx * dx + dy * dy).sqrt())
  }
}
