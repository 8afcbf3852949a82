import crc
import ./dance { wrap }
import ./layout
import ./round { Round }

// These tests play the game as a careful person could, from the dances and the spots alone.

const ticks: List<Int> = List.filled_by(600, tick => tick)

// How many ticks the second crab's rhythms trail the first's by. It's negative if they're ahead.
fn measured_delay(first: Dance, second: Dance) -> Int {
  for delay in -300..300 {
    if ticks.all(tick => second[tick].rhythm == first[wrap(tick - delay)].rhythm) { return delay }
  }

  panic("the two dances never line up")
}

// This is the clue that the page gives: the model is earlier, and has the same hiccups but for one
// in each ten seconds.
fn fits_the_clue(candidate: Dance, follower: Dance) -> Bool {
  delay = measured_delay(candidate, follower)
  theirs = ticks.filter(tick => candidate[tick].is_hiccup)
  delay > 0
    and theirs.all(tick => follower[wrap(tick + delay)].is_hiccup)
    and follower.count(pose => pose.is_hiccup) == theirs.size + 6
}

fn suspects(shown: Puzzle, crab: CrabId) -> List<CrabId> {
  shown.colony.neighbors_of(crab)
    .filter(other => fits_the_clue(shown.dances[other], shown.dances[crab]))
}

fn expect_fair(shown: Puzzle) {
  for id, crab in shown.colony.crabs {
    if crab.link is some(link) {
      expect suspects(shown, id) == [link.model]
      expect measured_delay(shown.dances[link.model], shown.dances[id]) == link.delay
    } else {
      expect suspects(shown, id) == []
    }
  }
}

test "in each dive's first 200 puzzles, the dances show who copies whom, and how late" {
  expect_fair(Puzzle(each(Dive.all), u32(each(0..200))))
}

test "they show it for any number that a link can name" (dive: Dive, number: u32) {
  expect_fair(Puzzle(dive, number))
}

test "a player who goes by the clue alone scores 100" (dive: Dive, number: u32) {
  shown = Puzzle(dive, number)
  var played = Round(shown)
  var source = shown.colony.in_reading_order()[0]
  while suspects(shown, source) is [model] { source = model }
  played.accuse(source)
  for index in 0..5 {
    expect played.answer(index, suspects(shown, played.questions[index].crab)[0])
  }

  played.finish()
  expect played.total() == 100
}

// The claims would allow a perfect copy, and a hiccup that doesn't move the claws.
test "every follower slips a little, and jerks both claws at its own hiccups" (
  dive: Dive,
  number: u32,
) {
  shown = Puzzle(dive, number)
  for id, crab in shown.colony.crabs {
    link = crab.link else continue
    gaps = ticks.map(tick => {
      (mine, seen) = (shown.dances[id][tick], shown.dances[link.model][wrap(tick - link.delay)])
      ((mine.left - seen.left).abs(), (mine.right - seen.right).abs())
    })

    expect gaps.count(gap => gap != (0, 0)) > 300
    expect gaps.count(gap => gap == (35, 35)) == 6
  }
}

// All of a puzzle that a player could see, boiled down to one number.
fn fingerprint(shown: Puzzle) -> u32 {
  var text = shown.names.join(" ")
  for crab in shown.crabs_to_ask(leader) { text.add(" {crab}") }
  for id, place in layout.on_seafloor(shown).places {
    text.add(" {place.x.to_fixed(2)} {place.y.to_fixed(2)}")
    if shown.colony.crabs[id].link is some(link) { text.add(" {link.model} {link.delay}") }
    for pose in shown.dances[id] {
      text.add(" {pose.left} {pose.right} {pose.rhythm.name} {pose.is_hiccup}")
    }
  }

  crc.crc32(0, text)
}

fn fingerprints(number: u32) -> List<u32> {
  Dive.all.map(dive => fingerprint(Puzzle(dive, number)))
}

// Links and kept moves name a puzzle only by its dive and number.
test "every Glow, and every number below 20270110, gives the puzzle that it always has" {
  expect fingerprints(0) == [1466397961, 1601400276, 3567107420]
  expect fingerprints(999_999) == [943118182, 4094475046, 1427638162]
  expect fingerprints(20_270_109) == [3934449592, 1464295144, 1833437372]
  expect fingerprint(Puzzle(:glow, 20_270_110)) == 889173825
  expect fingerprint(Puzzle(:glow, 4_294_967_295)) == 1810385807
  expect Puzzle(:glow, 4_294_967_295).names[leader] == "Basil"
  expect Puzzle(:abyss, 999_999).names[leader] == "Kiwa"
}

// If these ever change, their moves need new keys in state/kept.stet.
test "the mended Gloom and Abyss stay as they are too" {
  expect fingerprints(20_270_110)[1..] == [3278637769, 1227703299]
  expect fingerprints(4_294_967_295)[1..] == [502965386, 3960512313]
}
