// All that the player has done in a round, which is what the browser keeps of it. A round is
// reopened by playing its moves again, so what was kept can't get around a rule.
import json { Json }
import ./colony { CrabId }
import ./puzzle { Puzzle }
import ./round { Round }

pub data Moves { lamps: List<CrabId>, accused: CrabId?, answers: List<CrabId?>, is_revealed: Bool }
pub Moves is Json { is_saved = true }

pub fn of(played: Round) -> Moves {
  Moves {
    lamps: played.lamps,
    accused: played.accused(),
    answers: played.questions.map(question => question.answer),
    is_revealed: played.phase is :revealed(_),
  }
}

// Gives none if no player could have made these moves.
pub fn Moves.replay(self, shown: Puzzle) -> Round? {
  claim never panics except ["deep recursion"]
  claim (result is not none) == @are_legal(shown)
  claim if result is some(played) { identical(played.puzzle.value, shown) and of(played) == self }

  var played = try with_lamps(shown, @lamps)
  if @accused is some(accused) {
    if accused >= shown.colony.size() { return none }
    played.accuse(accused)
  } else if @is_revealed {
    return none
  }

  played = try with_answers(played, @answers)
  if @is_revealed { played.finish() }
  played
}

fn with_lamps(shown: Puzzle, lamps: [CrabId]) -> Round? {
  claim (result is not none) == round.are_legal_lamps(shown, lamps)
  claim if result is some(played) {
    identical(played.puzzle.value, shown) and played.phase == :watching and played.lamps == lamps
  }

  var played = Round(shown)
  for index, lamp in lamps {
    invariant played.lamps == lamps[..index]

    if lamp >= shown.colony.size() or not played.can_place_lamp(lamp) { return none }
    played.place_lamp(lamp)
  }

  played
}

fn with_answers(asked: Round, answers: [CrabId?]) -> Round? {
  proved require asked.phase is not :revealed(_)
  proved require every question in asked.questions { question.answer is none }
  claim (result is not none)
    == are_legal_answers(asked.puzzle, asked.questions.map(question => question.crab), answers)
  claim if result is some(played) {
    differ_only_in_answers(played, asked)
      and played.questions.map(question => question.answer) == answers
  }

  if answers.size != asked.questions.size { return none }
  var played = copy asked
  for index, answer in answers {
    invariant every other, question in played.questions {
      question.answer == if other < index { answers[other] } else { none }
    }

    model = answer else continue
    if model >= asked.puzzle.colony.size() or not played.answer(index, model) { return none }
  }

  played
}

spec fn differ_only_in_answers(a: Round, b: Round) -> Bool {
  identical(a.puzzle, b.puzzle) and a.lamps == b.lamps and a.phase == b.phase
}

pub spec fn Moves.are_legal(self, shown: Puzzle) -> Bool {
  round.are_legal_lamps(shown, @lamps) and match @accused {
    some(accused) => accused < shown.colony.size()
      and are_legal_answers(shown, shown.crabs_to_ask(accused), @answers)
    none => @answers.is_empty() and not @is_revealed
  }
}

spec fn are_legal_answers(shown: Puzzle, asked: [CrabId], answers: [CrabId?]) -> Bool {
  answers.size == asked.size and every index, answer in answers {
    if answer is some(model) {
      model < shown.colony.size() and shown.colony.are_neighbors(asked[index], model)
    }
  }
}

// Any round reopens just as it was, and so has the same lamps left and the same score.
pub proof fn reopens(played: Round) {
  claim of(played).replay(played.puzzle) is some(reopened)
    and reopened == played
    and reopened.lamps_left() == played.lamps_left()
    and reopened.total() == played.total()
}

pub proof fn reads_back(made: Moves) { claim json.try_decode<Moves>(json.encode(made)) == made }
