// All that the player has done on an expedition, which is what the browser keeps of it. Like a
// round, it's reopened by playing its moves again.
import json { Json }
import ./expedition { Breaths, Expedition, Leg }
import ./moves { Moves }

pub data Entry { moves: Moves, breaths: Breaths }
pub Entry is Json

pub data Logbook { glow: Entry, gloom: Entry, abyss: Entry }
pub Logbook is Json { is_saved = true }

pub fn of(trip: Expedition) -> Logbook {
  Logbook { glow: entry(trip.legs[0]), gloom: entry(trip.legs[1]), abyss: entry(trip.legs[2]) }
}

fn entry(leg: Leg) -> Entry { Entry { moves: moves.of(leg.round), breaths: leg.breaths } }

// Plays the moves from the start, in the colonies of `trip`. Gives none if no player could have
// made all of them.
pub fn Logbook.replay(self, trip: Expedition) -> Expedition? {
  claim (result is not none) == @is_legal(trip)
  claim if result is some(reopened) { reopened.number == trip.number and of(reopened) == self }

  Expedition.from_legs(trip.number, [
    try @glow.replay(trip.legs[0]),
    try @gloom.replay(trip.legs[1]),
    try @abyss.replay(trip.legs[2]),
  ])
}

fn Entry.replay(self, leg: Leg) -> Leg? {
  Leg { round: try @moves.replay(leg.round.puzzle), breaths: @breaths }
}

spec fn Logbook.is_legal(self, trip: Expedition) -> Bool {
  @glow.moves.are_legal(trip.legs[0].round.puzzle)
    and @gloom.moves.are_legal(trip.legs[1].round.puzzle)
    and @abyss.moves.are_legal(trip.legs[2].round.puzzle)
    and @glow.breaths + @gloom.breaths + @abyss.breaths <= 30
    and (@glow.moves.is_revealed or @gloom.is_blank())
    and (@gloom.moves.is_revealed or @abyss.is_blank())
}

spec fn Entry.is_blank(self) -> Bool {
  @breaths == 0 and @moves.lamps.is_empty() and @moves.accused is none
}

// Any expedition reopens just as it was, so a reload gives no breath back.
pub proof fn reopens(trip: Expedition) {
  claim of(trip).replay(trip) is some(reopened)
    and reopened == trip
    and reopened.breaths_left() == trip.breaths_left()
    and reopened.score() == trip.score()

  moves.reopens(trip.legs[0].round)
  moves.reopens(trip.legs[1].round)
  moves.reopens(trip.legs[2].round)
}

pub proof fn reads_back(book: Logbook) { claim json.try_decode<Logbook>(json.encode(book)) == book }
