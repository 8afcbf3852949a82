import ../rules/dive { Dive }
import ../rules/family_tree
import ../rules/puzzle { Puzzle }
import ../rules/samples { small_colony }

test "the whole tree has an arrow for each link, marked with its delay" {
  tree = of_tree(small_colony(), [0, 5, 6], 1.0)
  expect tree.map(arrow => "{arrow.model}-{arrow.delay else 0}-{arrow.follower}")
    == ["0-3-1", "1-4-2", "2-5-3", "2-2-4", "0-9-5", "5-1-6"]
  expect tree.all(arrow => arrow.drawn == 1.0)
  expect tree.filter(arrow => arrow.kind == :picked_link).map(arrow => arrow.follower) == [5, 6]
}

test "half grown, the tree has got as far as a move does in half the time" {
  tree = of_tree(small_colony(), [], 0.5)
  expect tree.map(arrow => (arrow.follower, arrow.drawn)) == [(1, 1.0), (2, 0.75), (5, 6.0 / 9.0)]
}

// A disk's radius is 8.5, and a digit reaches 4 to either side of its middle.
test "no delay's disk covers another's digit" (dive: Dive, seed: u32) {
  shown = Puzzle(dive, seed)
  tree = of_tree(shown.colony, [], 1.0)
  for arranged in [layout.on_seafloor(shown), family_tree.of(shown.colony)] {
    places = tree.map(arrow => middle(arrow, arranged))
    for i, place in places {
      for other in places[..i] { expect place.distance_to(other) > 12.5 }
    }
  }
}
