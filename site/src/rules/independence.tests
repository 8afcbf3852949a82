// From 20270110 up, knowing one colony doesn't help to guess another.
import ./colony { leader }
import ./dive { Dive }
import ./puzzle { Puzzle }

// The leader's place when the crabs are counted row by row, starting from 1.
fn count_to_leader(shown: Puzzle) -> Int {
  1 + (shown.colony.in_reading_order().find(leader) else panic("there's no leader"))
}

// Each pair is a count in the first dive, and one in the second. It's a hit if the first, scaled by
// the dives' sizes, is within one crab of the second.
fn hits(first: Dive, second: Dive, pairs: [(Int, Int)]) -> Int {
  pairs.count(((one, other)) => {
    (one * second.crab_count - other * first.crab_count).abs() <= first.crab_count
  })
}

test "counting to one colony's leader doesn't find another's, of that number or the next" {
  set_time_limit(120s)
  counts = List.filled_by(3001, index => {
    Dive.all.map(dive => count_to_leader(Puzzle(dive, u32(20_270_110 + index))))
  })

  for first in Dive.all {
    for second in Dive.all {
      for step in Int(first == second)..=1 {
        pairs = List.filled_by(3000, i => (counts[i][Int(first)], counts[i + step][Int(second)]))
        expect hits(first, second, pairs) < 450
      }
    }
  }
}
