// This colony's answers were worked out by hand. Crab 4 sits beside the leader, but is three links
// from it.
//
//       4   0   5         0 ─3→ 1 ─4→ 2 ─2→ 4
//     3   2   1   6       0 ─9→ 5 ─1→ 6       2 ─5→ 3
pub fn small_colony() -> Colony {
  var colony = Colony(Spot { row: 0, column: 3 })
  colony.add_follower(Spot { row: 1, column: 4 }, Link { model: 0, delay: 3 })
  colony.add_follower(Spot { row: 1, column: 2 }, Link { model: 1, delay: 4 })
  colony.add_follower(Spot { row: 1, column: 0 }, Link { model: 2, delay: 5 })
  colony.add_follower(Spot { row: 0, column: 1 }, Link { model: 2, delay: 2 })
  colony.add_follower(Spot { row: 0, column: 5 }, Link { model: 0, delay: 9 })
  colony.add_follower(Spot { row: 1, column: 6 }, Link { model: 5, delay: 1 })
  colony
}

test "depth counts links, and lag adds up their delays" {
  colony = small_colony()
  expect colony.chain_to(4) == [0, 1, 2, 4]
  expect List.filled_by(7, id => colony.depth(id)) == [0, 1, 2, 3, 3, 1, 2]
  expect List.filled_by(7, id => colony.lag(id)) == [0, 3, 7, 12, 9, 9, 10]
}

test "crabs are listed by where they sit" {
  colony = small_colony()
  expect colony.in_reading_order() == [4, 0, 5, 3, 2, 1, 6]
  expect colony.neighbors_of(2) == [4, 0, 3, 1]
  expect colony.followers_of(2) == [4, 3]
  expect colony.followers_of(6) == []
}
