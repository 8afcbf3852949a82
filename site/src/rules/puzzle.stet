// All that a dive and a seed decide. The same two always give the same puzzle.
import random
import ./colony { Colony, CrabId, leader }
import ./dance { Dance }
import ./dive { Dive }
import ./recording

const crab_names = """
  Alvin Basil Bo Brine Chip Clem Cleo Coco Dot Dune Echo Edie Fern Fig Flo Fuzz Gus Hank Ida Iggy
  Jet Juno Kit Kiwa Lint Lulu Mo Moss Ned Nori Olaf Opal Otto Pip Puff Quin Rex Rita Sid Silt Suki
  Taro Tuft Una Vera Wisp Yuki Zed
  """

pub data Puzzle {
  dive: Dive,
  seed: u32,
  colony: Colony,
  dances: List<Dance>,
  names: List<Text>,
  // The followers, in the order that they're picked for questions.
  to_ask: List<CrabId>,
}

pub fn Puzzle.new(dive: Dive, seed: u32) -> Puzzle {
  var rng = random.new(seed)
  grown = dive.grow_colony(edit rng)
  dances = recording.record(grown, rng.below(recording.hiccup_period), edit rng)
  names = rng.sample(crab_names.words().list(), grown.size()).map(name => Text(name))
  var to_ask = grown.in_reading_order().filter(id => id != leader)
  rng.shuffle(edit to_ask)
  Puzzle { dive, seed, colony: grown, dances, names, to_ask }
}

test "a seed decides the whole puzzle" {
  expect Puzzle(:glow, 7) == Puzzle(:glow, 7)
  expect Puzzle(:glow, 7).colony != Puzzle(:glow, 8).colony
}

test "every crab has a name of its own, and the leader's is no clue" {
  expect Set.of(Puzzle(:abyss, 1).names).size == 48
  expect Set.of(List.filled_by(20, seed => Puzzle(:glow, u32(seed)).names[leader])).size > 10
}
