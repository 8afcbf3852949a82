// What a tab has open, which is an ordinary round or some point of an expedition.
import ./dive { Dive }
import ./expedition { Expedition }
import ./film { Film }
import ./round { Round }

// An expedition is barred by a colony that has been played as an ordinary round.
pub type Stop = colony(Dive) | summary | barred(Dive)

pub type Outing = ordinary(Round) | expedition(trip: Expedition, stop: Stop)

// An expedition opens at its first unrevealed colony, or else at its summary.
pub fn resume(take trip: Expedition) -> Outing {
  claim result is :expedition(same, stop) and identical(same, trip) and match stop {
    :colony(level) => trip.next_dive() == level
    :summary => trip.next_dive() is none
    :barred(_) => false
  }

  stop = if trip.next_dive() is some(level) { Stop.colony(level) } else { Stop.summary }
  :expedition(trip, stop)
}

// A way in by one of its colonies leads to that colony's reveal, if it has had one.
pub fn resume_at(take trip: Expedition, level: Dive) -> Outing {
  if trip.leg(level).is_revealed() { :expedition(trip, :colony(level)) } else { resume(trip) }
}

// Only the first kind of stop draws its colony.
fn Stop.dive(self) -> Dive {
  match self {
    :colony(level) | :barred(level) => level
    :summary => :abyss
  }
}

pub fn Outing.round(self) -> read Round {
  match self {
    :ordinary(played) => played
    :expedition(trip, stop) => trip.leg(stop.dive()).round
  }
}

pub fn Outing.stop(self) -> Stop? {
  if self is :expedition(_, stop) { stop } else { none }
}

// An ordinary round and an expedition's are different places, even in the same colony.
pub fn Outing.place(self) -> (Dive, u32, Stop?) {
  (@round().puzzle.dive, @round().puzzle.number, @stop())
}

pub fn Outing.film(self) -> Film {
  claim (result == :whole) == (self is :ordinary(_) or @round().phase is :revealed(_))

  if self is :expedition(trip, stop) { trip.film(stop.dive()) } else { :whole }
}

// Whether a tab drops what it has for what the browser has kept. A last reveal is final, even if
// it's unsaved. An earlier one isn't, or the tab's next move would be saved over another's breaths.
pub fn Outing.gives_way_to(self, kept: Outing, has_new_moves: Bool) -> Bool {
  // A tab that could still save a move never ignores another's.
  claim if has_new_moves and not result { not @can_breathe() and @round().phase is :revealed(_) }
  claim if has_new_moves and not result and self is :expedition(trip, _) {
    trip.next_dive() is none
  }

  match self {
    :ordinary(played) => kept is :expedition(_, _) or (has_new_moves and played.total() is none)
    :expedition(trip, _) =>
      trip.score() is none and (has_new_moves or kept is :expedition(_, :barred(_)))
  }
}

// Whether the player has made a move, and hasn't yet reached the last reveal.
pub fn Outing.is_under_way(self) -> Bool {
  match self {
    :ordinary(played) => played.is_under_way()
    :expedition(trip, _) => trip.has_begun() and trip.next_dive() is not none
  }
}

pub fn Outing.can_breathe(self) -> Bool {
  self is :expedition(trip, :colony(level)) and trip.can_breathe(level)
}

pub fn Outing.breathe(edit self) {
  if edit self is :expedition(trip, :colony(level)) { trip.breathe(level) }
}

// Takes in a move in the round that's shown.
pub fn Outing.record(edit self, played: Round) {
  match edit self {
    :ordinary(shown) => shown = played
    :expedition(trip, :colony(_)) => trip.record(played)
    :expedition(_, _) => {}
  }
}

// From a reveal, this leads to the next colony, and after the last to the summary.
pub fn Outing.go_on(edit self) {
  if edit self is :expedition(trip, stop)
      and stop is :colony(level)
      and trip.leg(level).is_revealed() {
    stop = if Dive.all.get(Int(level) + 1) is some(deeper) { :colony(deeper) } else { :summary }
  }
}

pub fn Outing.score(self) -> Int? {
  if self is :expedition(trip, _) { trip.score() } else { none }
}
