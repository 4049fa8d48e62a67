// The crayon's mark.
part of body

// Adds the mark that the crayon makes as it goes from one dab to the next.
pub fn Body.paint(edit self, from: Dab, to: Dab) {
  reach = max(from.radius, to.radius) + depth_range
  (low, high) = (from.at.min(to.at) - reach, from.at.max(to.at) + reach)
  span = to.at - from.at
  for y in max(cell_of(low.y), 0)..min(cell_of(high.y) + 1, @height) {
    for x in max(cell_of(low.x), 0)..min(cell_of(high.x) + 1, @width) {
      offset = middle_of(x, y) - from.at
      along = saturate(offset.dot(span) / max(span.length_squared(), 0.001))
      @deepen(x, y, mix(from.radius, to.radius, along) - (offset - span * along).length())
    }
  }
}

pub fn Body.paint_stroke(edit self, stroke: [Dab]) {
  for index, dab in stroke { @paint(stroke[max(index - 1, 0)], dab) }
}

fn Body.deepen(edit self, x: Int, y: Int, depth: F32) {
  @depths[y * @width + x] = max(@depths[y * @width + x], depth)
}
