import ./colony { CrabId, leader }
import ./dance { Pose }
import ./film { Clip }

fn give_up(edit trip: Expedition, level: Dive, accused: CrabId) {
  var played = copy trip.leg(level).round
  played.accuse(accused)
  played.finish()
  trip.record(played)
}

test "one tank serves all three colonies, and what's left of it is scored" {
  var trip = Expedition(7)
  for (level, breaths) in [(Dive.glow, 4), (:gloom, 8), (:abyss, 10)] {
    expect trip.next_dive() == level and trip.film(level) == :up_to(10) and trip.score() is none
    for _ in 0..breaths { trip.breathe(level) }
    expect trip.film(level) == :up_to(10 + 10 * breaths)
    give_up(edit trip, level, leader)
    expect trip.film(level) == :whole and not trip.can_breathe(level)
  }

  expect trip.breaths_left() == 8 and trip.score() == 166
}

test "an expedition can be finished with no air" {
  var trip = Expedition(7)
  for _ in 0..31 { trip.breathe(:glow) }
  expect trip.breaths_left() == 0 and trip.film(:glow) == :up_to(310)
  for level in Dive.all { give_up(edit trip, level, leader) }
  expect trip.score() == 150
}

test "nothing happens in a colony before its turn" {
  var trip = Expedition(7)
  trip.breathe(:gloom)
  give_up(edit trip, :abyss, leader)
  expect trip == Expedition(7)
}

// The rest of these tests play as a careful person could, from ten breaths of film and the spots.

fn filmed(clip: Clip) -> List<Pose> {
  List.filled_by(600, tick => tick).filter_map(tick => clip.pose(tick))
}

// Bubbles show even in the dark, and the leader has no hiccup but its own.
fn has_one_bubble(poses: [Pose]) -> Bool { poses[..100].count(pose => pose.is_hiccup) == 1 }

// After the accusation, every crab has its colors and its rings. The model's come a little sooner,
// and it has one ring fewer in ten seconds.
fn fits_the_clue(candidate: [Pose], follower: [Pose]) -> Bool {
  List.filled_by(9, delay => delay + 1).any(delay => {
    pairs = List.filled_by(100, tick => (candidate[tick], follower[tick + delay]))
    pairs.all(
      ((seen, mine)) => seen.rhythm == mine.rhythm and (mine.is_hiccup or not seen.is_hiccup)
    ) and pairs.count(((seen, mine)) => mine.is_hiccup and not seen.is_hiccup) == 1
  })
}

fn expect_ten_breaths_enough(number: u32) {
  var trip = Expedition(number)
  for level in Dive.all {
    for _ in 0..10 { trip.breathe(level) }
    shown = copy trip.leg(level).round.puzzle
    seen = trip.film(level).clips(shown.dances).map(filmed)
    crabs = shown.colony.in_reading_order()
    expect seen[0].size == 111 and crabs.filter(crab => has_one_bubble(seen[crab])) == [leader]
    for crab in crabs {
      suspects =
        shown.colony.neighbors_of(crab).filter(other => fits_the_clue(seen[other], seen[crab]))
      expect suspects.size <= 1 and suspects.first() == shown.colony.model_of(crab)
    }

    give_up(edit trip, level, leader)
  }
}

test "ten breaths show each colony's leader and links, on each day of January 2027" {
  expect_ten_breaths_enough(u32(20_270_100 + each(1..=31)))
}

test "ten breaths show them for any number that a link can name" (number: u32) {
  expect_ten_breaths_enough(number)
}
