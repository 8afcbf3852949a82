// What a player's guesses are worth.
import ./colony { Colony, CrabId, leader }

pub const question_count = 5
pub const link_credit = 10

// "Whom does this crab copy?"
pub data Question { crab: CrabId, answer: CrabId? = none }

// The credit for accusing a crab that's this many copying links from the leader.
pub table credit(links: Size) -> Int {
  0    => 50
  1    => 30
  2    => 20
  3    => 10
  4    => 5
  else => 2
}

// These are the amounts that README.md gives.
claim every links: Size { credit(links) == ([50, 30, 20, 10, 5].get(links) else 2) }

pub fn for_accusation(crabs: Colony, accused: CrabId) -> Int {
  require accused < crabs.size()
  claim result == credit(crabs.chain_to(accused).size - 1)
  claim if accused == leader { result == 50 } else { 0 < result < 50 }

  credit(crabs.depth(accused))
}

pub fn for_answer(crabs: Colony, question: Question) -> Int {
  claim result == if is_right(crabs, question) { 10 } else { 0 }

  answer = question.answer else return 0
  if crabs.model_of(question.crab) == answer { link_credit } else { 0 }
}

pub fn for_answers(crabs: Colony, questions: [Question]) -> Int {
  questions.sum(question => for_answer(crabs, question))
}

pub fn total(crabs: Colony, accused: CrabId, questions: [Question]) -> Int {
  proved require accused < crabs.size() and questions.size == question_count
  spec right = questions.count(question => is_right(crabs, question))
  claim result == for_accusation(crabs, accused) + 10 * right
  claim 0 < result <= 100
  claim (result == 100) == (accused == leader and right == questions.size)

  for_accusation(crabs, accused) + for_answers(crabs, questions)
}

pub spec fn is_right(crabs: Colony, question: Question) -> Bool {
  question.answer is some(answer) and crabs.crabs[question.crab].link?.model == answer
}
