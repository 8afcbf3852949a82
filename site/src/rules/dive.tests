fn grown_from(dive: Dive, seed: Int) -> Colony {
  var rng = random.new(seed)
  dive.grow_colony(edit rng)
}

expect Dive.all.map(dive => dive.ground().spots.size) == [24, 36, 48]

test "a colony fills its map, with delays in its dive's range" (dive: Dive, seed: u32) {
  grown = grown_from(dive, seed)
  expect grown.crabs.map(crab => crab.spot).sorted() == dive.ground().spots
  for crab in grown.crabs {
    if crab.link is some(link) { expect dive.quickest <= link.delay <= dive.slowest }
  }
}

test "every crab has several neighbors, so no question has only one possible answer" {
  grown = grown_from(each(Dive.all), 1)
  for id in 0..grown.size() { expect grown.neighbors_of(id).size >= 2 }
}

test "the leader can be anywhere, and every delay turns up" {
  var spots = Set<Spot>(), delays = Set<Int>()
  for seed in 0..150 {
    grown = grown_from(:glow, seed)
    spots.add(grown.crabs[0].spot)
    delays.add(grown.lag(1))
  }

  expect spots.size == 24 and delays.size == 5
}
