fn portions(pairs: [(Int, Size)]) -> List<Portion> {
  pairs.map(((id, length)) => Portion { id, length })
}

test "portions add up only if each ball's come to just what it held" {
  expect add_up_to(portions([(1, 30), (0, 100), (1, 20)]), [100, 50])
  expect not add_up_to(portions([(0, 100), (1, 49)]), [100, 50])
  expect not add_up_to(portions([(0, 100), (1, 51)]), [100, 50])
  expect not add_up_to(portions([(0, 50), (1, 100)]), [100, 50])
  expect not add_up_to(portions([(0, 100), (1, 50), (each(-1, 2), 1)]), [100, 50])
}
