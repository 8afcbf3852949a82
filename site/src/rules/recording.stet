// How the leader's dance passes through the colony.
import random { Rng }
import ./colony { Colony, CrabId, Delay }
import ./dance { Dance, Height, Pose, dance_ticks, wrap }

// How far a claw may be from where its model's was, out of 100.
const max_slip = 5

// Each crab has a hiccup of its own once in this many ticks.
pub const hiccup_period = 100
const hiccup_jerk = 35

// Hiccups are handed down, so they tell a crab's model from its other neighbors. For that, no two
// crabs may hiccup at the same point of the leader's dance. Steps of 38 reach 50 different points.
const hiccup_step = 38

type Slip = Int where -max_slip <= it <= max_slip

// Returns each crab's dance. `first_hiccup` is the tick of the leader's first.
pub fn record(crabs: Colony, first_hiccup: Size, edit rng: Rng) -> List<Dance> {
  claim is_recording(result, crabs, first_hiccup)

  var dances = List<Dance>()
  for id, crab in crabs.crabs {
    hiccup = hiccup_tick(crabs, id, first_hiccup)
    poses = match crab.link {
      some(link) => imitate(dances[link.model], link.delay, hiccup, edit rng)
      none => with_hiccups(dance.improvise(edit rng), hiccup)
    }

    dances.push(poses)
  }

  dances
}

// There's a dance for each crab, and each follower's is a copy of its own model's.
pub spec fn is_recording(dances: [Dance], crabs: Colony, first_hiccup: Size) -> Bool {
  dances.size == crabs.size() and every id, crab in crabs.crabs {
    hiccup = (hiccup_point(id, first_hiccup) + crabs.exact_lag(id)) % hiccup_period
    if crab.link is some(link) {
      is_copy(dances[id], dances[link.model], link.delay, hiccup)
    } else {
      hiccups_only_at(dances[id], hiccup)
    }
  }
}

// The first tick of the leader's dance to which this crab adds a hiccup.
pub spec fn hiccup_point(id: CrabId, first_hiccup: Size) -> Int {
  (first_hiccup + id * hiccup_step) % hiccup_period
}

spec fn hiccups_only_at(poses: Dance, hiccup: Int) -> Bool {
  every tick in 0..dance_ticks { poses[tick].is_hiccup == (tick % 100 == hiccup) }
}

// At every tick but those of its own hiccup, a follower does nearly what its model did `delay`
// ticks before.
spec fn is_copy(follower: Dance, model: Dance, delay: Int, hiccup: Int) -> Bool {
  every tick in 0..dance_ticks {
    (mine, seen) = (follower[tick], model[(tick - delay).floor_mod(dance_ticks)])
    mine.rhythm == seen.rhythm
      and if tick % 100 == hiccup {
        mine.is_hiccup
      } else {
        mine.is_hiccup == seen.is_hiccup
          and -5 <= mine.left - seen.left <= 5
          and -5 <= mine.right - seen.right <= 5
      }
  }
}

fn imitate(model: Dance, delay: Delay, hiccup: Int, edit rng: Rng) -> Dance {
  claim is_copy(result, model, delay, hiccup)

  slips = drifting_slips(edit rng)
  List.filled_by(dance_ticks, tick => {
    seen = model[wrap(tick - delay)]
    (left, right) = slips[tick]
    if tick % hiccup_period == hiccup {
      hiccuping(seen)
    } else {
      Pose { ..seen, left: nudge(seen.left, left), right: nudge(seen.right, right) }
    }
  })
}

// The slips wander slowly, since fresh noise at each tick would look like shivering.
fn drifting_slips(edit rng: Rng) -> List<(Slip, Slip)> {
  var slips = List<(Slip, Slip)>()
  var left: Slip = 0, right: Slip = 0
  for _ in 0..dance_ticks {
    left = (left + rng.below(3) - 1).clamp(-max_slip, max_slip)
    right = (right + rng.below(3) - 1).clamp(-max_slip, max_slip)
    slips.push((left, right))
  }

  slips
}

fn nudge(height: Height, slip: Slip) -> Height { (height + slip).clamp(0, 100) }

// The leader hiccups too, or its steadiness would give it away.
fn with_hiccups(poses: Dance, hiccup: Int) -> Dance {
  List.filled_by(dance_ticks, tick => {
    if tick % hiccup_period == hiccup { hiccuping(poses[tick]) } else { poses[tick] }
  })
}

fn hiccuping(pose: Pose) -> Pose {
  Pose { ..pose, left: jerk(pose.left), right: jerk(pose.right), is_hiccup: true }
}

fn jerk(height: Height) -> Height {
  if height > 50 { height - hiccup_jerk } else { height + hiccup_jerk }
}

fn hiccup_tick(crabs: Colony, id: CrabId, first_hiccup: Size) -> Int {
  (first_hiccup + id * hiccup_step + crabs.lag(id)) % hiccup_period
}
