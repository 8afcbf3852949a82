// The round that's being played.
import ../rules/dive { Dive }
import ../rules/puzzle { Puzzle }
import ../rules/round { Round }
import ./playback

const seed_count = 1_000_000

pub var current = fresh_round(:glow)

pub live shown = @current.puzzle

fn fresh_round(level: Dive) -> Round { Round(Puzzle(level, u32(Random.below(seed_count)))) }

pub fn start(level: Dive) {
  @current = fresh_round(level)
  playback.start_over()
}
