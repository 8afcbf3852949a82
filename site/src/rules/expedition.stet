// Glow, Gloom and Abyss with the same number, in that order, on one tank of air.
import ./dive { Dive }
import ./film { Film }
import ./puzzle { Puzzle }
import ./round { Round }

pub const tank = 30
pub const breath_credit = 2

// A colony begins with this many ticks on film after tick 0, and each breath adds as many again.
pub const ticks_per_breath = 10

pub type Breaths = Int where 0 <= it <= tank

// One colony's round, and the breaths that were spent on it.
pub data Leg { round: Round, breaths: Breaths = 0 }

pub fn Leg.is_revealed(self) -> Bool { @round.phase is :revealed(_) }

pub fn Leg.has_begun(self) -> Bool {
  @breaths > 0 or @round.phase is not :watching or not @round.lamps.is_empty()
}

pub type Expedition { pub readonly number: u32, pub readonly legs: [Leg; 3] }
  claim are_numbered(@legs, @number)
  claim keeps_the_rules(@legs)

// The colonies are Glow, Gloom and Abyss, in that order, and all have the expedition's number.
pub spec fn are_numbered(legs: [Leg; 3], number: u32) -> Bool {
  every index, leg in legs {
    Int(leg.round.puzzle.dive) == index and leg.round.puzzle.number == number
  }
}

// There's one tank, and nothing happens in a colony until the one before it has been revealed.
fn keeps_the_rules(legs: [Leg; 3]) -> Bool {
  legs[0].breaths + legs[1].breaths + legs[2].breaths <= tank
    and (legs[0].is_revealed() or not legs[1].has_begun())
    and (legs[1].is_revealed() or not legs[2].has_begun())
}

pub fn Expedition.new(number: u32) -> Expedition {
  claim result.number == number and result.breaths_left() == 30 and not result.has_begun()

  Expedition {
    number,
    legs: [unplayed(:glow, number), unplayed(:gloom, number), unplayed(:abyss, number)],
  }
}

fn unplayed(level: Dive, number: u32) -> Leg { Leg { round: Round(Puzzle(level, number)) } }

pub fn Expedition.from_legs(number: u32, take legs: [Leg; 3]) -> Expedition? {
  proved require are_numbered(legs, number)

  if keeps_the_rules(legs) { Expedition { number, legs } } else { none }
}

pub fn Expedition.leg(self, level: Dive) -> read Leg { @legs[Int(level)] }

pub fn Expedition.has_begun(self) -> Bool {
  claim result == @legs.any(leg => leg.has_begun())

  @legs[0].has_begun()
}

// The colony that's being played, which is the first that's unrevealed.
pub fn Expedition.next_dive(self) -> Dive? {
  claim every level: Dive {
    @leg(level).is_revealed() == (result is not some(next) or Int(level) < Int(next))
  }

  Dive.all.first_where(level => not @leg(level).is_revealed())
}

pub fn Expedition.breaths_left(self) -> Breaths {
  claim @legs[0].breaths + @legs[1].breaths + @legs[2].breaths + result == 30

  tank - @legs[0].breaths - @legs[1].breaths - @legs[2].breaths
}

pub fn Expedition.film(self, level: Dive) -> Film {
  claim if @leg(level).round.phase is :revealed(_) {
    result == :whole
  } else {
    result is :up_to(last) and last == 10 + 10 * @leg(level).breaths
  }

  if @leg(level).is_revealed() { return :whole }
  :up_to(ticks_per_breath * (1 + @leg(level).breaths))
}

pub fn Expedition.can_breathe(self, level: Dive) -> Bool {
  @next_dive() == level and @breaths_left() > 0
}

pub fn Expedition.breathe(edit self, level: Dive) {
  spec is_spent = old @next_dive() == level and old @breaths_left() > 0
  claim @number == old @number and @breaths_left() == old @breaths_left() - Int(is_spent)
  claim every other: Dive {
    identical(@leg(other).round, old @leg(other).round)
      and @leg(other).breaths == old @leg(other).breaths + Int(is_spent and other == level)
  }

  if @can_breathe(level) { @legs[Int(level)].breaths += 1 }
}

// Takes in a move in the colony that's being played. Any other round is ignored.
pub fn Expedition.record(edit self, played: Round) {
  spec is_taken = played.puzzle.number == old @number and old @next_dive() == played.puzzle.dive
  claim @number == old @number
  claim every level: Dive {
    @leg(level).breaths == old @leg(level).breaths
      and if is_taken and level == played.puzzle.dive {
        identical(@leg(level).round, played)
      } else {
        identical(@leg(level).round, old @leg(level).round)
      }
  }

  // A colony that's been scored is never played again.
  claim every level: Dive {
    if old @leg(level).is_revealed() { identical(@leg(level), old @leg(level)) }
  }

  level = played.puzzle.dive
  if played.puzzle.number == @number and @next_dive() == level { @legs[Int(level)].round = played }
}

// There's no score until the last reveal.
pub fn Expedition.score(self) -> Int? {
  claim (result is none) == (@next_dive() is not none)
  claim if result is some(points) {
    @legs[0].round.total() is some(glow)
      and @legs[1].round.total() is some(gloom)
      and @legs[2].round.total() is some(abyss)
      and points == glow + gloom + abyss + 2 * @breaths_left()
      and 0 < points <= 360
  }

  (glow, gloom, abyss) = (@legs[0].round.total(), @legs[1].round.total(), @legs[2].round.total())
  (try glow) + (try gloom) + (try abyss) + breath_credit * @breaths_left()
}
