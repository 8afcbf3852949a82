import ../rules/dive { Dive }
import ../rules/family_tree
import ../rules/puzzle { Puzzle }
import ../rules/samples { bushy_colony, small_colony }

test "the whole tree has an arrow for each link, marked with its delay" {
  tree = of_tree(small_colony(), [0, 5, 6], 1.0)
  expect tree.map(arrow => "{arrow.model}-{arrow.delay else 0}-{arrow.follower}")
    == ["0-3-1", "1-4-2", "2-5-3", "2-2-4", "0-9-5", "5-1-6"]
  expect tree.all(arrow => arrow.drawn == 1.0)
  expect tree.filter(arrow => arrow.kind == :picked_link).map(arrow => arrow.follower) == [5, 6]
}

test "half grown, the tree has got as far as a move does in half the time" {
  tree = of_tree(small_colony(), [], 0.5)
  expect tree.map(arrow => (arrow.follower, arrow.drawn)) == [(1, 1.0), (2, 0.75), (5, 6.0 / 9.0)]
}

// A disk's radius is 8.5, and a digit reaches 4 to either side of its middle.
fn expect_delays_apart(crabs: Colony, arranged: Layout) {
  places = of_tree(crabs, [], 1.0).map(arrow => middle(arrow, arranged))
  for i, place in places {
    for other in places[..i] { expect place.distance_to(other) > 12.5 }
  }
}

test "no delay's disk covers another's digit" (dive: Dive, number: u32) {
  shown = Puzzle(dive, number)
  expect_delays_apart(shown.colony, layout.on_seafloor(shown))
  expect_delays_apart(shown.colony, family_tree.of(shown.colony))
}

test "the delays are apart in Abyss's colony 4364, whose family tree is unusually wide" {
  crabs = Puzzle(:abyss, 4364).colony
  expect_delays_apart(crabs, family_tree.of(crabs))
}

test "the delays are apart in the bushiest trees that a map can hold" (dive: Dive, seed: u32) {
  crabs = bushy_colony(dive, seed)
  expect_delays_apart(crabs, family_tree.of(crabs))
}

// With its outline, the thickest shaft reaches 3.6 to either side.
fn is_under(point: Point, arrow: Arrow, arranged: Layout) -> Bool {
  (from, to) = ends(arrow, arranged)
  (along, offset) = (direction(from, to), point - from)
  nearest =
    from + along * (offset.x * along.x + offset.y * along.y).clamp(0.0, from.distance_to(to))
  point.distance_to(nearest) < 3.6
}

// How many of 20 points along an arrow are clear of the arrows in front, and of the delays' disks.
fn points_in_sight(arrow: Arrow, all: [Arrow], arranged: Layout) -> Int {
  painted = back_to_front(all)
  in_front = painted[(painted.find(arrow) else panic("the arrow isn't painted")) + 1..]
  disks = all.filter(other => other.delay is not none).map(other => middle(other, arranged))
  (from, to) = ends(arrow, arranged)
  List.filled_by(20, step => from.toward(to, F64(step) / 19.0)).count(point => {
    disks.all(disk => point.distance_to(disk) >= 8.5)
      and not in_front.any(other => is_under(point, other, arranged))
  })
}

test "whichever neighbor is guessed, the tree leaves some of a red arrow in sight" (
  dive: Dive,
  number: u32,
  asked: u8,
) {
  shown = Puzzle(dive, number)
  tree = of_tree(shown.colony, [], 1.0)
  follower = 1 + Int(asked) % (dive.crab_count - 1)
  for arranged in [layout.on_seafloor(shown), family_tree.of(shown.colony)] {
    for model in shown.colony.neighbors_of(follower) {
      if shown.colony.model_of(follower) == model { continue }
      wrong = Arrow { model, follower, kind: :mistake }
      expect points_in_sight(wrong, [wrong] + tree, arranged) >= 5

      // Nor does a guess that has a link backward hide any of that link.
      for link in tree.filter(link => link.model == follower and link.follower == model) {
        expect points_in_sight(link, [wrong] + tree, arranged)
          == points_in_sight(link, tree, arranged)
      }
    }
  }
}
