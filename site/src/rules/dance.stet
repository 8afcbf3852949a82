// The leader's improvisation.
import math { tau }
import random { Rng }

pub const ticks_per_second = 10

// A dance lasts a minute, and then plays again without a seam.
pub const dance_ticks = 600

const phrase_ticks = 50
const phrase_leeway = 10

// How high a claw is raised.
pub type Height = Int where 0 <= it <= 100

// Each claw swings by `reach` about its middle height, once in `period` ticks. Where the two
// reaches have opposite signs, the claws take turns.
pub table Rhythm | period: F64 | left_middle: F64 | left_reach: F64 | right_middle: F64
    | right_reach: F64 {
  sway       | 16.0 | 50.0 | 42.0 | 50.0 | -42.0
  pump       | 8.0  | 50.0 | 40.0 | 50.0 | 40.0
  left_wave  | 6.0  | 74.0 | 20.0 | 8.0  | 0.0
  right_wave | 6.0  | 8.0  | 0.0  | 74.0 | 20.0
  flutter    | 4.0  | 84.0 | 10.0 | 84.0 | -10.0
  drum       | 6.0  | 20.0 | 15.0 | 20.0 | -15.0
}

pub data Pose { left: Height, right: Height, rhythm: Rhythm, is_hiccup: Bool = false }

// A crab's pose at each tick.
pub type Dance = List<Pose> where it.size == dance_ticks

// The tick of the dance that's playing at any time, before its start or after its end.
pub fn wrap(tick: Int) -> Size { tick.floor_mod(dance_ticks) }

pub fn improvise(edit rng: Rng) -> Dance {
  claim every pose in result { not pose.is_hiccup }

  var poses = List<Pose>()
  for index, rhythm in running_order(edit rng) {
    due = (index + 1) * phrase_ticks
    end = if due == dance_ticks { due } else { due + rng.between(-phrase_leeway, phrase_leeway) }
    for beat in 0..end - poses.size { poses.push(rhythm.pose(beat)) }
  }

  // Without this cut, the leader would always be the crab that changes at the first tick.
  cut = rng.below(dance_ticks)
  poses[cut..] + poses[..cut]
}

// Each rhythm comes twice, but never twice running, even where the dance starts over.
fn running_order(edit rng: Rng) -> List<Rhythm> {
  var first: List<Rhythm> = Rhythm.all, second: List<Rhythm> = Rhythm.all
  rng.shuffle(edit first)
  loop {
    rng.shuffle(edit second)
    if first.last() != second.first() and second.last() != first.first() { return first + second }
  }
}

fn Rhythm.pose(self, beat: Int) -> Pose {
  swing = (tau * F64(beat) / @period).cos()
  Pose {
    left: (@left_middle + @left_reach * swing).round().to_int_clamped(0, 100),
    right: (@right_middle + @right_reach * swing).round().to_int_clamped(0, 100),
    rhythm: self,
  }
}

// Whether a new rhythm starts at this tick.
pub fn is_change(poses: Dance, tick: Int) -> Bool {
  poses[wrap(tick)].rhythm != poses[wrap(tick - 1)].rhythm
}

pub fn tick_at(time: F64) -> Int { time.floor().to_int_clamped() }

expect [wrap(-1), wrap(0), wrap(599), wrap(600)] == [599, 0, 599, 0]
expect Rhythm.sway.pose(0) == Pose { left: 92, right: 8, rhythm: :sway }
expect Rhythm.sway.pose(8) == Pose { left: 8, right: 92, rhythm: :sway }

test "the rhythm changes twelve times a minute, three to seven seconds apart" (seed: u32) {
  var rng = random.new(seed)
  poses = improvise(edit rng)
  changes = List.filled_by(1200, tick => tick).filter(tick => is_change(poses, tick))
  expect changes.size == 24
  for i in 1..24 { expect 30 <= changes[i] - changes[i - 1] <= 70 }
}
