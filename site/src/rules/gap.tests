import ./dance { Dance, Rhythm }
import ./dive { Dive }
import ./expedition { Expedition }
import ./puzzle { Puzzle }
import ./round { Round }

// These tests count as a patient player would, from the dances alone.

// The ticks from 1 to `last` at which a crab takes up a new rhythm.
fn changes(poses: Dance, last: Int) -> List<(Int, Rhythm)> {
  List
    .filled_by(last, index => (index + 1, poses[(index + 1) % 600].rhythm))
    .filter(((tick, rhythm)) => rhythm != poses[tick - 1].rhythm)
}

// The one shift that lays all twelve of the top crab's changes on the other's.
fn counted(top: Dance, other: Dance) -> Int {
  (tops, others) = (changes(top, 600), changes(other, 600))
  for shift in -300..300 {
    if tops.all(((tick, rhythm)) => others.has(((tick + shift - 1).floor_mod(600) + 1, rhythm))) {
      return shift
    }
  }

  panic("the two dances never line up")
}

fn lit(shown: Puzzle) -> Outing {
  var played = Round(shown)
  played.accuse(0)
  :ordinary(played)
}

test "in an ordinary round, every lit neighbor has the gap that can be counted" (
  dive: Dive,
  number: u32,
) {
  shown = Puzzle(dive, number)
  opened = lit(shown)
  for top in 0..shown.colony.size() {
    expect between(opened, top, top) is none
    for other in shown.colony.neighbors_of(top) {
      expect between(opened, top, other) == counted(shown.dances[top], shown.dances[other])
    }
  }
}

test "in an expedition, a gap comes with the breath that films both crabs' change" (
  number: u32,
  place: u8,
) {
  var trip = Expedition(number)
  shown = copy trip.leg(:glow).round.puzzle
  top = Int(place) % 24
  for breaths in 0..=30 {
    (opened, last) = (outing.resume(trip), 10 + 10 * breaths)
    for other in shown.colony.neighbors_of(top) {
      ticks = counted(shown.dances[top], shown.dances[other])
      is_filmed = changes(shown.dances[top], last)
        .any(((tick, rhythm)) => changes(shown.dances[other], last).has((tick + ticks, rhythm)))
      expect between(opened, top, other) == if is_filmed { some(ticks) } else { none }
    }

    trip.breathe(:glow)
  }
}

// Of each dive's first 200,000 colonies, this one has the neighbors that are furthest apart.
test "a gap can be longer than a rhythm lasts" {
  opened = lit(Puzzle(:glow, 107_260))
  crabs = opened.round().puzzle.colony
  gaps = crabs.in_reading_order()
    .flat_map(top => crabs.neighbors_of(top).filter_map(other => between(opened, top, other)))
  expect gaps.min() == -47 and gaps.max() == 47
}
