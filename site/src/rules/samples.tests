import random
import ./colony { Colony, Link }
import ./dive { Dive }
import ./spot { Spot }

// This colony's answers were worked out by hand. Crab 4 sits beside the leader, but is three links
// from it.
//
//       4   0   5         0 ─3→ 1 ─4→ 2 ─2→ 4
//     3   2   1   6       0 ─9→ 5 ─1→ 6       2 ─5→ 3
pub fn small_colony() -> Colony {
  var crabs = Colony(Spot { row: 0, column: 3 })
  crabs.add_follower(Spot { row: 1, column: 4 }, Link { model: 0, delay: 3 })
  crabs.add_follower(Spot { row: 1, column: 2 }, Link { model: 1, delay: 4 })
  crabs.add_follower(Spot { row: 1, column: 0 }, Link { model: 2, delay: 5 })
  crabs.add_follower(Spot { row: 0, column: 1 }, Link { model: 2, delay: 2 })
  crabs.add_follower(Spot { row: 0, column: 5 }, Link { model: 0, delay: 9 })
  crabs.add_follower(Spot { row: 1, column: 6 }, Link { model: 5, delay: 1 })
  crabs
}

// Each time, a crab with the most room around it gets a follower on every free side.
pub fn bushy_colony(dive: Dive, seed: u32) -> Colony {
  var rng = random.new(seed), free = dive.ground().spots
  var crabs = Colony(free.remove(rng.below(free.size)))
  while not free.is_empty() {
    var models = crabs.in_reading_order()
    rng.shuffle(edit models)
    model = models.max_by(id => free.count(spot => spot.touches(crabs.crabs[id].spot)))
      else panic("the colony is empty")
    for spot in free {
      if spot.touches(crabs.crabs[model].spot) and crabs.is_free(spot) {
        crabs.add_follower(spot, Link { model, delay: 1 })
      }
    }

    free.retain(spot => crabs.is_free(spot))
  }

  crabs
}

// What the browser keeps is written out here as text, so that a change to its form fails the tests.

// This is legal in any Gloom or Abyss. In Abyss 7, the lamp is by Fern.
pub const one_lamp = `{"lamps":[3],"answers":[],"is_revealed":false}`

// The leader is accused, and nothing is answered. This is legal in any colony.
pub const accusation =
  `{"lamps":[],"accused":0,"answers":[null,null,null,null,null],"is_revealed":false}`

// These score 50 and 30 in any colony, since crab 1 always copies the leader.
const reveal_for_50 =
  `{"lamps":[],"accused":0,"answers":[null,null,null,null,null],"is_revealed":true}`

pub const reveal_for_30 =
  `{"lamps":[],"accused":1,"answers":[null,null,null,null,null],"is_revealed":true}`

// The first few colonies are revealed, for 50 each, and the next is in its questions. Each of those
// has had this many breaths, and any later one is unplayed.
pub fn expedition_after(reveals: Int, breaths: Int = 0) -> Text {
  legs = List.filled_by(3, index => {
    if index > reveals {
      return Text(`{"moves":{"lamps":[],"answers":[],"is_revealed":false},"breaths":0}`)
    }

    moves = if index < reveals { reveal_for_50 } else { accusation }
    `{"moves":` + moves + `,"breaths":` + "{breaths}}"
  })

  `{"glow":` + legs[0] + `,"gloom":` + legs[1] + `,"abyss":` + legs[2] + "}"
}

// Expedition 7, as the page saves it. Glow was revealed, for 70, after four breaths. Gloom has had
// six breaths and a lamp.
pub const kept_expedition: Text =
  `{"glow":{"moves":{"lamps":[],"accused":4,"answers":[0,1,5,3,null],"is_revealed":true},`
    + `"breaths":4},"gloom":{"moves":{"lamps":[3],"answers":[],"is_revealed":false},"breaths":6},`
    + `"abyss":{"moves":{"lamps":[],"answers":[],"is_revealed":false},"breaths":0}}`
