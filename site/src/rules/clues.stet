// What a puzzle's dances show, once each crab is played ahead by its lag as it is in the reveal.
import ./colony { CrabId, leader }
import ./dance { Pose, dance_ticks }
import ./puzzle { Puzzle }
import ./recording { hiccup_period }

// A crab's pose when the move that the leader made at this tick reaches it.
spec fn lined_up(shown: Puzzle, crab: CrabId, tick: Int) -> Pose {
  shown.dances[crab][(tick + shown.colony.exact_lag(crab)).floor_mod(dance_ticks)]
}

// No crab is a whole dance behind, which would look like no lag at all.
pub proof fn lag_is_short(shown: Puzzle, crab: CrabId) {
  require crab < shown.colony.size()
  claim shown.colony.exact_lag(crab) <= 9 * crab < dance_ticks
  decreases crab

  if shown.colony.crabs[crab].link is some(link) { lag_is_short(shown, link.model) }
}

// Every crab has the leader's rhythm.
pub proof fn lines_up(shown: Puzzle, crab: CrabId, tick: Int) {
  require crab < shown.colony.size() and 0 <= tick < dance_ticks
  claim lined_up(shown, crab, tick).rhythm == shown.dances[leader][tick].rhythm
  decreases crab

  if shown.colony.crabs[crab].link is some(link) { lines_up(shown, link.model, tick) }
}

// A crab has all of another's hiccups just when that other is on its chain from the leader. So no
// crab on another branch can pass for its model.
pub proof fn hiccups_show_the_chain(shown: Puzzle, crab: CrabId, other: CrabId) {
  require crab < shown.colony.size() and other < shown.colony.size()
  claim shown.colony.chain_to(crab).has(other) == every tick in 0..dance_ticks {
    if lined_up(shown, other, tick).is_hiccup { lined_up(shown, crab, tick).is_hiccup }
  }

  // The other has the hiccup that it adds.
  has_own_hiccup_of(shown, other, other)

  // If the other isn't on the chain, the hiccup that it adds is one that this crab lacks.
  has_own_hiccup_of(shown, crab, other)
  if shown.colony.chain_to(crab).has(other) {
    prove every tick in 0..dance_ticks {
      if lined_up(shown, other, tick).is_hiccup { lined_up(shown, crab, tick).is_hiccup }
    } by {
      is_handed_down(shown, crab, other, tick)
    }
  }
}

// In ticks 0 to 99, which ten breaths put on film, the leader has one hiccup and every other crab
// has more. Their bubbles show even in the dark.
pub proof fn first_hiccups_show_the_leader(shown: Puzzle, crab: CrabId) {
  require crab < shown.colony.size()

  spec poses = shown.dances[crab]
  claim any tick in 0..100 { poses[tick].is_hiccup }
  claim (crab != leader) == any first in 0..100 {
    any second in 0..100 {
      first != second and poses[first].is_hiccup and poses[second].is_hiccup
    }
  }

  // A follower has its own hiccup and the leader's, which never fall on the same tick.
  has_early_hiccup_of(shown, crab, crab)
  has_early_hiccup_of(shown, crab, leader)
}

// The first tick at which the hiccup that the other adds would reach this crab.
spec fn early_tick(shown: Puzzle, crab: CrabId, other: CrabId) -> Int {
  (own_hiccup(shown, other) + shown.colony.exact_lag(crab)) % hiccup_period
}

proof fn has_early_hiccup_of(shown: Puzzle, crab: CrabId, other: CrabId) {
  require crab < shown.colony.size() and (other == crab or other == leader)
  claim shown.dances[crab][early_tick(shown, crab, other)].is_hiccup

  spec tick = (early_tick(shown, crab, other) - shown.colony.exact_lag(crab)).floor_mod(dance_ticks)
  if other != crab { has_leaders_hiccup(shown, crab, tick) }
}

proof fn has_leaders_hiccup(shown: Puzzle, crab: CrabId, tick: Int) {
  require crab < shown.colony.size() and 0 <= tick < dance_ticks
  require tick % hiccup_period == own_hiccup(shown, leader)
  claim lined_up(shown, crab, tick).is_hiccup
  decreases crab

  if shown.colony.model_of(crab) is some(model) { has_leaders_hiccup(shown, model, tick) }
}

spec fn own_hiccup(shown: Puzzle, crab: CrabId) -> Int {
  recording.hiccup_point(crab, shown.first_hiccup)
}

// A crab has its model's hiccups and its own.
proof fn adds_one_hiccup(shown: Puzzle, crab: CrabId, tick: Int) {
  require crab < shown.colony.size() and 0 <= tick < dance_ticks
  claim lined_up(shown, crab, tick).is_hiccup
    == (tick % hiccup_period == own_hiccup(shown, crab)
      or (shown.colony.model_of(crab) is some(model) and lined_up(shown, model, tick).is_hiccup))
}

// The hiccup that a crab adds turns up in its own branch, and nowhere else.
proof fn has_own_hiccup_of(shown: Puzzle, crab: CrabId, other: CrabId) {
  require crab < shown.colony.size() and other < shown.colony.size()
  claim lined_up(shown, crab, own_hiccup(shown, other)).is_hiccup
    == shown.colony.chain_to(crab).has(other)
  decreases crab

  // No two crabs add a hiccup at the same point of the dance.
  prove (own_hiccup(shown, crab) == own_hiccup(shown, other)) == (crab == other)

  if shown.colony.model_of(crab) is some(model) { has_own_hiccup_of(shown, model, other) }
}

proof fn is_handed_down(shown: Puzzle, crab: CrabId, other: CrabId, tick: Int) {
  require crab < shown.colony.size() and 0 <= tick < dance_ticks
  require shown.colony.chain_to(crab).has(other)
  claim if lined_up(shown, other, tick).is_hiccup { lined_up(shown, crab, tick).is_hiccup }
  decreases crab

  adds_one_hiccup(shown, crab, tick)
  if crab != other and shown.colony.model_of(crab) is some(model) {
    is_handed_down(shown, model, other, tick)
  }
}
