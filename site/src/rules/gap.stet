// How far ahead or behind one crab is of another, as far as the player can see.
import ./clues
import ./colony { CrabId }
import ./dance { Rhythm, dance_ticks }
import ./film { Film }
import ./outing { Outing }
import ./puzzle { Puzzle }

// How many ticks after the top crab the other takes up each new rhythm, which is negative if it's
// sooner. There's no gap until the player could have counted it, with both crabs lit, and both
// seen to make the same change.
pub fn between(opened: Outing, top: CrabId, other: CrabId) -> Int? {
  require top < opened.round().puzzle.colony.size() and other < opened.round().puzzle.colony.size()
  spec played = opened.round()
  claim if result is some(ticks) { ticks == lag_between(played.puzzle, top, other) }
  claim (result is not none)
    == (other != top
      and played.is_lit(top)
      and played.is_lit(other)
      and shows_a_change_in_both(played.puzzle, opened.film(), top, other))

  shown = opened.round().puzzle
  if other == top or not opened.round().is_lit(top) or not opened.round().is_lit(other) {
    return none
  }

  // Each rhythm comes twice, so pairing the changes by their colors could mistake one for another.
  ticks = shown.colony.lag(other) - shown.colony.lag(top)
  clips = opened.film().clips(shown.dances)
  for tick in 0..dance_ticks {
    if clips[top].is_change(tick) and clips[other].is_change(tick + ticks) { return ticks }
  }

  none
}

spec fn lag_between(shown: Puzzle, top: CrabId, other: CrabId) -> Int {
  shown.colony.exact_lag(other) - shown.colony.exact_lag(top)
}

spec fn rhythm_at(shown: Puzzle, crab: CrabId, tick: Int) -> Rhythm {
  shown.dances[crab][tick.floor_mod(600)].rhythm
}

spec fn shows_change(shown: Puzzle, seen: Film, crab: CrabId, tick: Int) -> Bool {
  rhythm_at(shown, crab, tick) != rhythm_at(shown, crab, tick - 1)
    and if seen is :up_to(last) { 1 <= tick <= last }
}

spec fn shows_a_change_in_both(shown: Puzzle, seen: Film, top: CrabId, other: CrabId) -> Bool {
  any tick in 0..600 {
    shows_change(shown, seen, top, tick)
      and shows_change(shown, seen, other, tick + lag_between(shown, top, other))
  }
}

// Whatever rhythm the top crab has at any tick, the other has it just one gap later.
pub proof fn is_exact(opened: Outing, top: CrabId, other: CrabId, tick: Int) {
  spec shown = opened.round().puzzle

  require top < shown.colony.size() and other < shown.colony.size()

  claim if between(opened, top, other) is some(ticks) {
    rhythm_at(shown, other, tick + ticks) == rhythm_at(shown, top, tick)
  }

  spec leaders_tick = (tick - shown.colony.exact_lag(top)).floor_mod(600)
  clues.lines_up(shown, top, leaders_tick)
  clues.lines_up(shown, other, leaders_tick)
}

// If one crab is 7 ahead of another, that other is 7 behind it.
pub proof fn goes_both_ways(opened: Outing, top: CrabId, other: CrabId) {
  spec shown = opened.round().puzzle

  require top < shown.colony.size() and other < shown.colony.size()

  claim if between(opened, top, other) is some(ticks) { between(opened, other, top) == -ticks }

  change_is_shared(shown, opened.film(), top, other)
}

proof fn change_is_shared(shown: Puzzle, seen: Film, top: CrabId, other: CrabId) {
  require top < shown.colony.size() and other < shown.colony.size()
  claim if shows_a_change_in_both(shown, seen, top, other) {
    shows_a_change_in_both(shown, seen, other, top)
  }

  spec ticks = lag_between(shown, top, other)
  prove every tick in 0..600 {
    if shows_change(shown, seen, top, tick) and shows_change(shown, seen, other, tick + ticks) {
      shows_a_change_in_both(shown, seen, other, top)
    }
  } by {
    spec theirs = (tick + ticks).floor_mod(600)
    if shows_change(shown, seen, top, tick) and shows_change(shown, seen, other, tick + ticks) {
      prove shows_change(shown, seen, other, theirs)
    }
  }
}

// An expedition gives nothing away for free. Any gap can be counted between two ticks on film, at
// which the two crabs go from the same old rhythm to the same new one.
pub proof fn is_paid_for(opened: Outing, top: CrabId, other: CrabId) {
  spec shown = opened.round().puzzle

  require top < shown.colony.size() and other < shown.colony.size()

  claim if opened.film() is :up_to(last) and between(opened, top, other) is some(ticks) {
    any tick in 1..=last {
      1 <= tick + ticks <= last
        and rhythm_at(shown, top, tick - 1) != rhythm_at(shown, top, tick)
        and rhythm_at(shown, other, tick + ticks - 1) == rhythm_at(shown, top, tick - 1)
        and rhythm_at(shown, other, tick + ticks) == rhythm_at(shown, top, tick)
    }
  }

  if between(opened, top, other) is some(ticks) {
    prove every tick in -1..600 {
      rhythm_at(shown, other, tick + ticks) == rhythm_at(shown, top, tick)
    } by {
      is_exact(opened, top, other, tick)
    }
  }
}

pub fn describe(ticks: Int) -> Text {
  if ticks < 0 { "{-ticks} ahead" } else if ticks > 0 { "{ticks} behind" } else { "in step" }
}

expect [-7, -1, 0, 1, 11].map(describe)
  == ["7 ahead", "1 ahead", "in step", "1 behind", "11 behind"]
