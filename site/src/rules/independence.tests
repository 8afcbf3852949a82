// From 20270110 up, knowing one colony doesn't help to guess another.
import ./colony { leader }
import ./dance
import ./dive { Dive }
import ./layout
import ./puzzle { Puzzle }

// The leader's place when the crabs are counted row by row, starting from 1.
fn count_to_leader(shown: Puzzle) -> Int {
  1 + (shown.colony.in_reading_order().find(leader) else panic("there's no leader"))
}

// Each pair is a count in the first dive, and one in the second. It's a hit if the first, scaled by
// the dives' sizes, is within one crab of the second.
fn hits(first: Dive, second: Dive, pairs: [(Int, Int)]) -> Int {
  pairs.count(((one, other)) => {
    (one * second.crab_count - other * first.crab_count).abs() <= first.crab_count
  })
}

test "counting to one colony's leader doesn't find another's, of that number or the next" {
  set_time_limit(120s)
  counts = List.filled_by(3001, index => {
    Dive.all.map(dive => count_to_leader(Puzzle(dive, u32(20_270_110 + index))))
  })

  for first in Dive.all {
    for second in Dive.all {
      for step in Int(first == second)..=1 {
        pairs = List.filled_by(3000, i => (counts[i][Int(first)], counts[i + step][Int(second)]))
        expect hits(first, second, pairs) < 450
      }
    }
  }
}

// Things that a player can learn of a colony, or would like to guess.
type Trait =
  | leader_place
  | leader_stray
  | leader_name
  | link_slope
  | link_delay
  | first_hiccup
  | first_change
  | first_question

fn measure(shown: Puzzle, about: Trait) -> F64 {
  crabs = shown.colony.crabs
  match about {
    :leader_place => F64(count_to_leader(shown))
    :leader_stray => {
      floor = layout.on_seafloor(shown)
      floor.places[leader].x - F64(crabs[leader].spot.column) * floor.spacing / 2.0
    }
    :leader_name => F64(shown.names[leader][0])
    :link_slope => F64(crabs[1].spot.row) - F64(crabs[leader].spot.row)
    :link_delay => F64(shown.colony.lag(1))
    :first_hiccup => F64(shown.first_hiccup)
    :first_change => F64(
      List.filled_by(70, tick => dance.is_change(shown.dances[leader], tick)).find(true) else 70
    )
    :first_question => F64(crabs[shown.crabs_to_ask(leader)[0]].spot.column)
  }
}

const sample_size = 1000

// For each trait, its measure in each of a run of numbers.
fn survey(dive: Dive, from: u32) -> List<List<F64>> {
  rows = List.filled_by(sample_size + 1, index => {
    shown = Puzzle(dive, u32(from + index))
    Trait.all.map(about => measure(shown, about))
  })

  Trait.all.map(about => rows.map(row => row[Int(about)]))
}

fn centered(values: [F64]) -> List<F64> {
  mean = values.sum() / F64(values.size)
  values.map(value => value - mean)
}

fn dot(one: [F64], other: [F64]) -> F64 { List.filled_by(one.size, i => one[i] * other[i]).sum() }

fn correlation(one: [F64], other: [F64]) -> F64 {
  (a, b) = (centered(one), centered(other))
  dot(a, b) / (dot(a, a) * dot(b, b)).sqrt()
}

// By chance alone, a correlation over 1,000 numbers is about 0.03, and this allows five times that.
test "no trait of one colony goes with any trait of another, of that number or the next" {
  set_time_limit(120s)
  from = u32(each(20_270_110, 100_000_000, 4_294_967_295 - sample_size))
  surveys = Dive.all.map(dive => survey(dive, from))
  var linked = List<Text>()
  for first in Dive.all {
    for second in Dive.all {
      for step in Int(Int(first) >= Int(second))..=1 {
        for known in Trait.all {
          for guessed in Trait.all {
            found = correlation(
              surveys[Int(first)][Int(known)][..sample_size],
              surveys[Int(second)][Int(guessed)][step..step + sample_size],
            )
            if not (found.abs() < 0.16) {
              linked.push("{first.name} {known.name} and {second.name} {guessed.name}")
            }
          }
        }
      }
    }
  }

  expect linked == []
}
