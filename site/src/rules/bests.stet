// The best score in each dive, under the dive's name, and of any expedition.
import ./dive { Dive }
import ./outing { Outing }
import ./round { Round }

// The best expedition goes under this name.
pub const expedition_name = "expedition"

pub type Bests = Map<Text, Int>

// What a round or an expedition has earned so far.
pub fn of(opened: Outing) -> Bests {
  claim result.get("expedition") == opened.score()
  claim every level: Dive {
    result.get(level.name) == match opened {
      :ordinary(played) => if played.puzzle.dive == level { played.total() } else { none }
      :expedition(trip, _) => trip.leg(level).round.total()
    }
  }

  var earned = Map<Text, Int>()
  match opened {
    :ordinary(played) => add_total(edit earned, played)
    :expedition(trip, _) => for leg in trip.legs { add_total(edit earned, leg.round) }
  }

  if opened.score() is some(points) { earned[expedition_name] = points }
  earned
}

fn add_total(edit earned: Bests, played: Round) {
  if played.total() is some(total) { earned[played.puzzle.dive.name] = total }
}

pub fn higher(one: Bests, other: Bests) -> Bests {
  // No best is lost or lowered, and none is made up.
  claim every key, score in one { result.get(key) is some(best) and best >= score }
  claim every key, score in other { result.get(key) is some(best) and best >= score }
  claim every key, best in result { one.get(key) == best or other.get(key) == best }

  var found = copy one
  for key, score in other { found[key] = max(found.get(key) else score, score) }
  found
}
