fn landings_at(places: [F32]) -> List<Slot> {
  List.filled_by(places.size, k => Slot { move: :knit(k), along: places[k] })
}

fn moves(places: [F32], length: F32) -> List<Move> {
  shape(landings_at(places), length).map(slot => slot.move)
}

test "a course that hardly changes its length is knitted plain" {
  expect moves([2.5, 0.5, 1.5], each(2.6, 3, 3.4)) == [:knit(1), :knit(2), :knit(0)]
}

test "a stitch is added where the columns spread" {
  expect moves([0.5, 1.5, 3.5], 4) == [:knit(0), :knit(1), :increase, :knit(2)]
  expect moves([1.5, 2.5], 3) == [:increase, :knit(0), :knit(1)]
}

test "two are merged where they crowd" {
  expect moves([0.5, 1.4, 1.6, 2.5], 3) == [:knit(0), :merge(1, 2), :knit(3)]
}

test "a course with nothing below it is cast on" {
  expect moves([], 3.2) == [:increase, :increase, :increase]
  expect moves([], 0) == [:increase]
}

test "a course that's about to divide gets a stitch for each branch, however short it is" {
  landings = landings_at(List.filled(each(0..4), F32(0.2)))
  expect shape(landings, 0.4, fewest: 3).size == 3
}

test "however the loops land, each is taken once and the stitches stay in order" (
  shares: List<u8>,
  width: u8,
) {
  length = F32(width) / 8
  slots = shape(landings_at(shares.map(share => F32(share) / 255 * length)), length)

  for number in 0..shares.size { expect slots.count(slot => slot.move.holds(number)) == 1 }
  for index in 1..slots.size {
    expect 0 <= slots[index].along - slots[index - 1].along < 1.7
  }
}
