import ../fit/distances { Distances, unreached }

test "each creature is in one piece, inside its sheet, with its collar on it" {
  (width, height) = each((360, 240), (270, 330))
  var body = Body(width, height)
  creature = Creature(each(Species.all), each(1, 2), body.extent())
  creature.paint_on(edit body)
  expect body.covers(creature.collar())

  distances = Distances(body, creature.collar())
  for y in 0..height {
    for x in 0..width {
      if not body.has_cell(x, y) { continue }
      expect 5 < x < width - 5 and 5 < y < height - 5
      expect distances.values[y * distances.columns + x] != unreached
    }
  }
}
