// Which round or expedition to open, given what the browser has kept.
import ../rules/dive { Dive }
import ../rules/expedition { Expedition }
import ../rules/outing { Outing }
import ../rules/puzzle { Puzzle }
import ../rules/round { Round }
import ./address
import ./kept

const last_dealt_colony = 999_999

// From here up, an expedition's colonies are mended, and its number isn't a date.
const first_dealt_expedition = 100_000_000

// An expedition outranks a dive and a colony. An address with no number goes back to where the
// latest move was made, if it can.
pub fn in_address() -> Outing {
  if address.expedition() is some(number) { return of_expedition(number) }
  (named, number) = (address.dive(), address.colony())
  if number is none and kept.latest() is some(latest) and latest.is_under_way() {
    if named is none or (latest is :ordinary(played) and named == played.puzzle.dive) {
      return newest(latest) else latest
    }
  }

  level = named else :glow
  of_colony(level, number else fresh_colony(level))
}

pub fn fresh_colony(level: Dive) -> u32 { fresh_number([level], 0, last_dealt_colony) }

pub fn fresh_expedition() -> u32 {
  fresh_number(Dive.all, first_dealt_expedition, u32.max_value())
}

// The browser has room for only a small share of the numbers, so this soon finds one.
fn fresh_number(levels: [Dive], first: u32, last: u32) -> u32 {
  loop {
    number = u32(first + Random.below(Int(last) - first + 1))
    if not levels.any(level => kept.has(level, number)) { return number }
  }
}

pub fn of_colony(level: Dive, number: u32) -> Outing {
  unplayed = Outing.ordinary(Round(Puzzle(level, number)))
  newest(unplayed) else unplayed
}

pub fn of_expedition(number: u32) -> Outing {
  unplayed = Expedition(number)
  if kept.load_expedition(unplayed) is some(trip) { return outing.resume(trip) }
  barred(unplayed) else outing.resume(unplayed)
}

// What a tab that has this open should show, if the browser has kept anything that bears on it. A
// colony is scored once, so it belongs to whichever began first, its round or its expedition.
pub fn newest(opened: Outing) -> Outing? {
  shown = opened.round().puzzle
  match opened {
    :ordinary(_) => {
      if kept.has_expedition(shown.number)
          and kept.load_expedition(Expedition(shown.number)) is some(trip) {
        return outing.resume_at(trip, shown.dive)
      }

      :ordinary(try kept.load(shown))
    }
    :expedition(trip, _) => {
      if kept.load_expedition(trip) is some(begun) { return outing.resume_at(begun, shown.dive) }
      barred(trip)
    }
  }
}

// Any moves that `trip` has couldn't be saved, and are dropped.
fn barred(trip: Expedition) -> Outing? {
  level = try Dive.all.first_where(it => kept.load(trip.leg(it).round.puzzle) is not none)
  :expedition(Expedition(trip.number), :barred(level))
}
