import ./dive { Dive }

// These tests play the game as a careful person could, from the dances and the spots alone.

// How many ticks the second crab's rhythms trail the first's by. It's negative if they're ahead.
fn measured_delay(first: Dance, second: Dance) -> Int {
  for delay in -200..200 {
    if ticks().all(tick => second[tick].rhythm == first[wrap(tick - delay)].rhythm) { return delay }
  }

  panic("the two dances never line up")
}

fn ticks() -> List<Int> { List.filled_by(600, tick => tick) }

// This is the clue that the page gives: the model is earlier, and has the same hiccups but for one
// in each ten seconds.
fn fits_the_clue(candidate: Dance, follower: Dance) -> Bool {
  delay = measured_delay(candidate, follower)
  theirs = ticks().filter(tick => candidate[tick].is_hiccup)
  delay > 0
    and theirs.all(tick => follower[wrap(tick + delay)].is_hiccup)
    and follower.count(pose => pose.is_hiccup) == theirs.size + 6
}

test "the dances show who copies whom, and how late" {
  var rng = random.new(each(0..4))
  crabs = each(Dive.all).grow_colony(edit rng)
  dances = record(crabs, rng.below(100), edit rng)
  for id, crab in crabs.crabs {
    fitting = crabs.neighbors_of(id).filter(other => fits_the_clue(dances[other], dances[id]))
    if crab.link is some(link) {
      expect fitting == [link.model]
      expect measured_delay(dances[link.model], dances[id]) == link.delay
    } else {
      expect fitting == []
    }
  }
}

test "no copy is perfect, even between hiccups" {
  var rng = random.new(each(0..4))
  model = dance.improvise(edit rng)
  follower = imitate(model, 4, 10, edit rng)
  expect ticks().count(tick => follower[tick] != model[wrap(tick - 4)]) > 300
  expect ticks().filter(tick => follower[tick].is_hiccup) == [10, 110, 210, 310, 410, 510]
}
