// What the player is looking at in the round: a picked crab, or one of the questions.
import ../rules/colony { CrabId, leader }
import ../rules/gap
import ../rules/round { Round }
import ../rules/score { question_count }
import ./game
import ./session

pub var question_index: Size = 0
var picked: CrabId? = none

live question = if game.current.phase is :linking(_) {
  some(game.current.questions[@question_index])
} else {
  none
}

// The crab that the panel is about, and the one that the player has pointed at. They differ only
// during a question.
pub live subject: CrabId? = if @question is some(asked) { asked.crab } else { @picked }
pub live chosen: CrabId? = if @question is some(asked) { asked.answer } else { @picked }

// The crabs whose traces are shown.
pub live compared: List<CrabId> = match @subject {
  some(crab) if not game.is_revealed => [crab] + game.shown.colony.neighbors_of(crab)
  some(crab) if crab == leader => [crab] + game.shown.colony.followers_of(crab)
  some(crab) => game.shown.colony.chain_to(crab)
  none => []
}

pub fn gap_of(crab: CrabId) -> Int? { gap.between(session.outing, try @subject, crab) }

task begin { start_over() }

// This is for a new colony, or a new part of the round.
pub fn start_over() {
  @question_index = opening_question(game.current)
  @picked = opening_pick(game.current)
}

fn opening_question(played: Round) -> Size {
  played.questions.find_where(asked => asked.answer is none) else (question_count - 1)
}

// The reveal opens on the chain from the leader to the accused. A right guess has no such chain, so
// it gets that of the last crab that was asked about.
fn opening_pick(played: Round) -> CrabId? {
  :revealed(accused) = played.phase else return none
  if accused == leader { played.questions.last()?.crab } else { accused }
}

pub fn can_point_at(crab: CrabId) -> Bool {
  asked = @question else return true
  game.shown.colony.are_neighbors(asked.crab, crab)
}

pub fn point_at(crab: CrabId) {
  if @question is none {
    @picked = crab
  } else {
    game.play((edit it) => _ = it.answer(@question_index, crab))
  }
}

pub fn place_lamp() {
  if @picked is some(crab) { game.play((edit it) => it.place_lamp(crab)) }
}

pub fn accuse() {
  if @picked is some(crab) { game.play((edit it) => it.accuse(crab)) }
}

pub fn show_question(index: Size) {
  if index < game.current.questions.size { @question_index = index }
}
