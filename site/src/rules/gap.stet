// How far ahead or behind one crab is of another, as far as the player can see.
import ./colony { CrabId }
import ./dance { dance_ticks }
import ./outing { Outing }

// How many ticks after the top crab the other takes up each new rhythm, which is negative if it's
// sooner. There's no gap until the player could have counted it, with both crabs lit, and both
// seen to make the same change.
pub fn between(opened: Outing, top: CrabId, other: CrabId) -> Int? {
  shown = opened.round().puzzle
  if other == top or not opened.round().is_lit(top) or not opened.round().is_lit(other) {
    return none
  }

  // Each rhythm comes twice, so pairing the changes by their colors could mistake one for another.
  ticks = shown.colony.lag(other) - shown.colony.lag(top)
  clips = opened.film().clips(shown.dances)
  for tick in 0..dance_ticks {
    if clips[top].is_change(tick) and clips[other].is_change(tick + ticks) { return ticks }
  }

  none
}

pub fn describe(ticks: Int) -> Text {
  if ticks < 0 { "{-ticks} ahead" } else if ticks > 0 { "{ticks} behind" } else { "in step" }
}

expect [-7, -1, 0, 1, 11].map(describe)
  == ["7 ahead", "1 ahead", "in step", "1 behind", "11 behind"]
