// One player's way through a puzzle: watch, accuse, guess some links, and see the answers.
import ./colony { Colony, CrabId, leader }
import ./puzzle { Puzzle }
import ./score { Question }

pub type Phase = watching | linking(accused: CrabId) | revealed(accused: CrabId)

pub type Round {
  pub readonly puzzle: Frozen<Puzzle>,
  pub readonly phase: Phase = :watching,
  // A lamp lights the crab that it's put by, and that crab's neighbors.
  pub readonly lamps: List<CrabId> = [],
  pub readonly questions: List<Question> = [],
}
  claim are_legal_lamps(@puzzle, @lamps)
  // An accusation brings five questions about different crabs, and none is the leader or the
  // accused.
  claim match @phase {
    :watching => @questions.is_empty()
    :linking(accused) | :revealed(accused) => accused < @puzzle.colony.size()
      and @questions.size == 5
      and @questions.map(question => question.crab) == @puzzle.crabs_to_ask(accused)
      and every question in @questions { question.crab != accused }
  }
  claim @questions.all_distinct(question => question.crab)
  claim every question in @questions {
    question.crab != leader and question.crab < @puzzle.colony.size()
  }
  // Every answer is one of its crab's neighbors.
  claim every question in @questions {
    if question.answer is some(model) {
      model < @puzzle.colony.size() and @puzzle.colony.are_neighbors(question.crab, model)
    }
  }

pub spec fn are_legal_lamps(shown: Puzzle, lamps: [CrabId]) -> Bool {
  lamps.size <= shown.dive.lamps
    and every index, lamp in lamps { lights_more(shown.colony, lamps[..index], lamp) }
}

// Whether a lamp lights a crab that the earlier ones left dark.
spec fn lights_more(crabs: Colony, earlier: [CrabId], lamp: CrabId) -> Bool {
  any crab in 0..crabs.size() {
    lights(crabs, lamp, crab) and not earlier.any(other => lights(crabs, other, crab))
  }
}

spec fn lights(crabs: Colony, lamp: CrabId, crab: CrabId) -> Bool {
  lamp < crabs.size() and crab < crabs.size() and (lamp == crab or crabs.are_neighbors(lamp, crab))
}

pub fn Round.new(take puzzle: Puzzle) -> Round {
  claim identical(result.puzzle.value, puzzle)
  claim result.phase == :watching and result.lamps.is_empty()

  Round { puzzle: Frozen.of(puzzle) }
}

pub fn Round.accused(self) -> CrabId? {
  match @phase {
    :watching => none
    :linking(accused) | :revealed(accused) => accused
  }
}

// Whether the player has made a move, and hasn't yet reached the reveal.
pub fn Round.is_under_way(self) -> Bool {
  claim result == (@phase is not :revealed(_) and @lamps.size + @questions.size > 0)

  match @phase {
    :watching => not @lamps.is_empty()
    :linking(_) => true
    :revealed(_) => false
  }
}

pub fn Round.lamps_left(self) -> Size { @puzzle.dive.lamps - @lamps.size }

// Whether a crab's color and its trace can be seen. The dark lasts only until the accusation.
pub fn Round.is_lit(self, crab: CrabId) -> Bool {
  require crab < @puzzle.colony.size()
  claim never panics
  claim result
    == (@puzzle.dive == :glow
      or @phase is not :watching
      or @lamps.any(lamp => lights(@puzzle.colony, lamp, crab)))

  @puzzle.dive.is_lit()
    or @phase is not :watching
    or @lamps.any(lamp => lamp == crab or @puzzle.colony.are_neighbors(lamp, crab))
}

// A lamp that would light nothing new isn't spent.
pub fn Round.can_place_lamp(self, crab: CrabId) -> Bool {
  require crab < @puzzle.colony.size()
  claim result
    == (@phase is :watching and @lamps_left() > 0 and lights_more(@puzzle.colony, @lamps, crab))

  @lamps_left() > 0
    and not (@is_lit(crab) and @puzzle.colony.neighbors_of(crab).all(other => @is_lit(other)))
}

pub fn Round.place_lamp(edit self, crab: CrabId) {
  require crab < @puzzle.colony.size()
  claim identical(self, Round { ..old self, lamps: @lamps })
  spec crabs = (old self).puzzle.colony
  spec is_spent = old @lamps.size < old @puzzle.dive.lamps and any other in 0..crabs.size() {
    (other == crab or crabs.are_neighbors(crab, other)) and not (old self).is_lit(other)
  }

  claim @lamps == if is_spent { old @lamps + [crab] } else { old @lamps }

  // A lamp lights its crab and that crab's neighbors, and changes nothing for any other.
  claim every other in 0..crabs.size() {
    is_near = other == crab or crabs.are_neighbors(crab, other)
    @is_lit(other) == ((old self).is_lit(other) or (is_spent and is_near))
  }

  claim if @phase is not :watching { identical(self, old self) }

  if @can_place_lamp(crab) { @lamps.push(crab) }
}

pub fn Round.accuse(edit self, crab: CrabId) {
  require crab < @puzzle.colony.size()
  claim identical(self, Round { ..old self, phase: @phase, questions: @questions })
  claim if old @phase is :watching {
    @phase == :linking(crab) and every question in @questions { question.answer is none }
  } else {
    identical(self, old self)
  }

  if @phase is not :watching { return }
  @questions = @puzzle.crabs_to_ask(crab).map(other => Question { crab: other })
  @phase = :linking(crab)
}

// An answer has to be a neighbor, and can be changed until the reveal.
pub fn Round.answer(edit self, index: Size, model: CrabId) -> Bool {
  require index < @questions.size
  claim identical(self, Round { ..old self, questions: @questions })
  claim result
    == (@phase is :linking(_) and @puzzle.colony.are_neighbors(@questions[index].crab, model))
  claim if result { @questions[index].answer == model } else { identical(self, old self) }

  // The question is still about the same crab, and the other four keep their answers.
  claim @questions[index].crab == old @questions[index].crab
  claim every other, question in old @questions {
    if other != index { @questions[other] == question }
  }

  if @phase is not :linking(_) { return false }
  if not @puzzle.colony.are_neighbors(@questions[index].crab, model) { return false }
  @questions[index].answer = model
  true
}

pub fn Round.unanswered(self) -> Size { @questions.count(question => question.answer is none) }

pub fn Round.finish(edit self) {
  claim identical(self, Round { ..old self, phase: @phase })
  claim @phase == if old @phase is :linking(accused) { Phase.revealed(accused) } else { old @phase }

  if @phase is :linking(accused) { @phase = :revealed(accused) }
}

// There's no score until the reveal.
pub fn Round.total(self) -> Int? {
  claim never panics except ["deep recursion"]
  claim (result is none) == (@phase is not :revealed(_))
  claim if @phase is :revealed(accused) and result is some(points) {
    links = @puzzle.colony.chain_to(accused).size - 1
    right = @questions.count(question => score.is_right(@puzzle.colony, question))
    points == score.credit(links) + 10 * right
      and 0 < points <= 100
      and (points == 100) == (accused == leader and right == 5)
  }

  :revealed(accused) = @phase else return none
  score.total(@puzzle.colony, accused, @questions)
}
