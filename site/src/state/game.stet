// The round that's being played, and what the player is looking at in it.
import router
import ../rules/colony { CrabId, leader }
import ../rules/dive { Dive }
import ../rules/puzzle { Puzzle }
import ../rules/round { Round }
import ./playback
import ./records

const seed_count = 1_000_000

pub var current = round_in_address()
pub var question_index: Size = 0
var picked: CrabId? = none

pub live shown = @current.puzzle
pub live is_revealed = @current.phase is :revealed(_)

live question = if @current.phase is :linking(_) {
  some(@current.questions[@question_index])
} else {
  none
}

// The crab that the panel is about, and the one that the player has pointed at. They differ only
// during a question.
pub live subject: CrabId? = if @question is some(asked) { asked.crab } else { @picked }
pub live chosen: CrabId? = if @question is some(asked) { asked.answer } else { @picked }

// The crabs whose traces are shown.
pub live compared: List<CrabId> = match @subject {
  some(crab) if not @is_revealed => [crab] + @shown.colony.neighbors_of(crab)
  some(crab) if crab == leader => [crab] + @shown.colony.followers_of(crab)
  some(crab) => @shown.colony.chain_to(crab)
  none => []
}

pub fn name_of(crab: CrabId) -> Text { @shown.names[crab] }

// A link can name a dive and a colony, as in ?dive=gloom&colony=7.
fn round_in_address() -> Round {
  level = Dive.from_name(router.query("dive") else "") else :glow
  Round(Puzzle(level, seed_in_address() else random_seed()))
}

pub live query = "?dive={@shown.dive.name}&colony={@shown.seed}"

fn seed_in_address() -> u32? { u32.of(try router.query("colony")?.to_int()) }
fn random_seed() -> u32 { u32(Random.below(seed_count)) }

pub fn start(level: Dive) {
  @current = Round(Puzzle(level, random_seed()))
  @picked = none
  @question_index = 0
  playback.start_over()

  // This keeps a reload from going back to the colony that a link named.
  router.replace("?dive={level.name}")
}

// A round isn't saved, so leaving the page would lose it.
task guard_round {
  run while @current.is_under_way()

  await router.ask_before_leaving("Leave this colony? Your guesses so far won't be scored.")
}

pub fn can_point_at(crab: CrabId) -> Bool {
  asked = @question else return true
  @shown.colony.are_neighbors(asked.crab, crab)
}

pub fn point_at(crab: CrabId) {
  if @question is none { @picked = crab } else { _ = @current.answer(@question_index, crab) }
}

pub fn place_lamp() {
  if @picked is some(crab) { @current.place_lamp(crab) }
}

pub fn accuse() {
  if @picked is some(crab) { @current.accuse(crab) }
}

pub fn show_question(index: Size) {
  if index < @current.questions.size { @question_index = index }
}

// The reveal opens on the chain from the leader to the accused. A right guess has no such chain, so
// it gets that of the last crab that was asked about.
pub fn finish() {
  :linking(accused) = @current.phase else return
  @picked = if accused == leader { @current.questions.last()?.crab } else { accused }
  @current.finish()
  if @current.total() is some(total) { records.add(@shown.dive, total) }
}
