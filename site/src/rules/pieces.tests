fn joined(links: [(Int, Int)]) -> List<List<Int>> {
  join(links.map(((from, to)) => Link { from, to })).map(piece => piece.places).sorted()
}

test "links are joined in whatever order they come, and a gap divides them" {
  expect joined([(3, 4), (7, 8), (1, 2), (2, 3)]) == [[1, 2, 3, 4], [7, 8]]
  expect joined([]).is_empty()
}

test "a ring is one piece, which ends where it starts" {
  expect joined([(1, 2), (2, 3), (3, 1)]) == [[1, 2, 3, 1]]
}
