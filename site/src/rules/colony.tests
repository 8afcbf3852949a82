import ./samples { small_colony }

test "depth counts links, and lag adds up their delays" {
  colony = small_colony()
  expect colony.chain_to(4) == [0, 1, 2, 4]
  expect List.filled_by(7, id => colony.depth(id)) == [0, 1, 2, 3, 3, 1, 2]
  expect List.filled_by(7, id => colony.lag(id)) == [0, 3, 7, 12, 9, 9, 10]
}

test "crabs are listed by where they sit" {
  colony = small_colony()
  expect colony.in_reading_order() == [4, 0, 5, 3, 2, 1, 6]
  expect colony.neighbors_of(2) == [4, 0, 3, 1]
  expect colony.followers_of(2) == [4, 3]
  expect colony.followers_of(6) == []
}
