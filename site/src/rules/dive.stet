// The three levels, and how a colony grows on each one's patch of seafloor.
import random { Rng }
import ./colony { Colony, Delay, Link }
import ./spot { Spot }

// Delays run from `quickest` to `slowest`. Where there are no lamps, the whole colony is lit.
pub table Dive | title: Str | crab_count: Size | quickest: Delay | slowest: Delay | lamps: Size {
  glow         | "Glow"     | 24               | 5               | 9              | 0
  gloom        | "Gloom"    | 36               | 4               | 7              | 3
  abyss        | "Abyss"    | 48               | 2               | 5              | 1
}

pub fn Dive.is_lit(self) -> Bool { @lamps == 0 }

// In these maps, each o is a crab, and the vent rises through the gap at the top.
const glow_map = """
  .o.o.....o.o.
  o.o.o...o.o.o
  .o.o.o.o.o.o.
  ..o.o.o.o.o..
  .....o.o.o...
  """

const gloom_map = """
  .o.o.......o.o.
  o.o.o.....o.o.o
  .o.o.o...o.o.o.
  o.o.o.o.o.o.o.o
  .o.o.o.o.o.o.o.
  ..o.o.o.o.o....
  """

const abyss_map = """
  ..o.o.......o.o..
  .o.o.o.....o.o.o.
  o.o.o.o...o.o.o.o
  .o.o.o.o.o.o.o.o.
  o.o.o.o.o.o.o.o.o
  .o.o.o.o.o.o.o.o.
  ....o.o.o.o.o....
  """

pub data Ground { spots: List<Spot>, rows: Size, columns: Size, vent_row: Size }

const glow_ground = read_map(glow_map, 1)
const gloom_ground = read_map(gloom_map, 2)
const abyss_ground = read_map(abyss_map, 2)

pub fn Dive.ground(self) -> Ground {
  claim result.spots.size == @crab_count

  match self {
    :glow => glow_ground
    :gloom => gloom_ground
    :abyss => abyss_ground
  }
}

fn read_map(map: Str, vent_row: Size) -> Ground {
  lines = map.lines()
  var spots = List<Spot>()
  for row, line in lines {
    for column, mark in line.bytes {
      if mark == 'o' { spots.push(Spot { row: u8(row), column: u8(column) }) }
    }
  }

  Ground { spots, rows: lines.size, columns: lines[0].size, vent_row }
}

// Any spot is as likely as any other to hold the leader, so there's nothing to learn from where a
// crab sits.
pub fn Dive.grow_colony(self, edit rng: Rng) -> Colony {
  claim result.size() == @crab_count
  claim every crab in result.crabs { @ground().spots.has(crab.spot) }
  claim every crab in result.crabs {
    if crab.link is some(link) { @quickest <= link.delay <= @slowest }
  }

  spots = @ground().spots
  var grown = Colony(spots[rng.below(spots.size)])
  while grown.size() < spots.size {
    choices = openings(grown, spots)
    chosen = rng.weighted(choices.map(opening => opening.weight))
      else panic("no crab can reach the rest of the map")
    delay = @quickest + rng.below(@slowest - @quickest + 1)
    grown.add_follower(choices[chosen].spot, Link { model: choices[chosen].model, delay })
  }

  grown
}

// An empty spot, and a crab that a newcomer there could copy.
data Opening { spot: Spot, model: Size, weight: F64 }

// Crabs near the leader are likelier to be copied. That makes a change spread outward as a ripple,
// where it would otherwise wander about in one long chain.
fn openings(grown: Colony, spots: [Spot]) -> List<Opening> {
  claim every opening in result { spots.has(opening.spot) and grown.is_free(opening.spot) }
  claim every opening in result {
    opening.model < grown.size() and opening.spot.touches(grown.crabs[opening.model].spot)
  }

  free = spots.filter(spot => grown.is_free(spot))
  var found = List<Opening>()
  for model, crab in grown.crabs {
    weight = 0.45.powi(grown.depth(model))
    for spot in free {
      if spot.touches(crab.spot) { found.push(Opening { spot, model, weight }) }
    }
  }

  found
}
