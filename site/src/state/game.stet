// The round or the expedition that's being played, and what the player is looking at in it.
import router
import storage
import ../rules/colony { CrabId, leader }
import ../rules/dive { Dive }
import ../rules/expedition { Expedition }
import ../rules/moves
import ../rules/outing { Outing, resume }
import ../rules/puzzle { Puzzle }
import ../rules/round { Round }
import ../rules/score { question_count }
import ./kept
import ./playback
import ./records

const seed_count = 1_000_000

pub var outing = outing_in_address()
pub live current: Round = @outing.round()
pub var question_index: Size = opening_question(@current)
var picked: CrabId? = opening_pick(@current)

// The round's moves when this tab last loaded or saved it. Any since then couldn't be saved.
var kept_moves = moves.of(@current)

pub live shown = @current.puzzle
pub live film = @outing.film()
pub live is_revealed = @current.phase is :revealed(_)

live question = if @current.phase is :linking(_) {
  some(@current.questions[@question_index])
} else {
  none
}

// The crab that the panel is about, and the one that the player has pointed at. They differ only
// during a question.
pub live subject: CrabId? = if @question is some(asked) { asked.crab } else { @picked }
pub live chosen: CrabId? = if @question is some(asked) { asked.answer } else { @picked }

// The crabs whose traces are shown.
pub live compared: List<CrabId> = match @subject {
  some(crab) if not @is_revealed => [crab] + @shown.colony.neighbors_of(crab)
  some(crab) if crab == leader => [crab] + @shown.colony.followers_of(crab)
  some(crab) => @shown.colony.chain_to(crab)
  none => []
}

pub fn name_of(crab: CrabId) -> Text { @shown.names[crab] }

// An expedition in the address outranks a dive or a colony.
fn outing_in_address() -> Outing {
  if number_in_address("expedition") is some(number) { return resume(Expedition(number)) }
  :ordinary(round_in_address())
}

// A link can name a dive and a colony, as in ?dive=gloom&colony=7. One with no colony goes back to
// the latest round, if it can.
fn round_in_address() -> Round {
  (named, seed) = (Dive.from_name(router.query("dive") else ""), number_in_address("colony"))
  if seed is none and kept.latest() is some(latest) and latest.is_under_way() {
    if named is none or named == latest.puzzle.dive { return latest }
  }

  level = named else :glow
  dealt = Puzzle(level, seed else fresh_seed([level]))
  kept.load(dealt) else Round(dealt)
}

fn opening_question(played: Round) -> Size {
  played.questions.find_where(asked => asked.answer is none) else (question_count - 1)
}

// The reveal opens on the chain from the leader to the accused. A right guess has no such chain, so
// it gets that of the last crab that was asked about.
fn opening_pick(played: Round) -> CrabId? {
  :revealed(accused) = played.phase else return none
  if accused == leader { played.questions.last()?.crab } else { accused }
}

pub live query = "?dive={@shown.dive.name}&colony={@shown.seed}"

// An ordinary round and an expedition's are different places, even in the same colony.
live place = (@query, @outing.stop())

fn number_in_address(name: Str) -> u32? { u32.of(try router.query(name)?.to_int()) }

// The browser has room for only a small share of the seeds, so this soon finds one.
fn fresh_seed(levels: [Dive]) -> u32 {
  loop {
    seed = u32(Random.below(seed_count))
    if not levels.any(level => kept.has(level, seed)) { return seed }
  }
}

pub fn start(level: Dive) {
  if @outing.is_under_way() { kept.leave(@shown) }
  move_on_to(:ordinary(Round(Puzzle(level, fresh_seed([level])))))
  @kept_moves = moves.of(@current)

  // This keeps a reload from going back to the colony that a link named.
  router.replace("?dive={level.name}")
}

pub fn start_expedition(number: u32) {
  if @outing.is_under_way() { kept.leave(@shown) }
  move_on_to(resume(Expedition(number)))
}

pub fn deal_expedition() { start_expedition(fresh_seed(Dive.all)) }

task name_expedition {
  restart on @place

  if @outing is :expedition(trip, _) { router.replace("?expedition={trip.number}") }
}

// From a round's first move, a reload comes back to it.
task name_colony {
  run while @outing is :ordinary(_) and (@current.is_under_way() or @is_revealed)

  router.replace("?dive={@shown.dive.name}&colony={@shown.seed}")
}

fn move_on_to(next: Outing) {
  (last_place, last_phase) = (copy @place, copy @current.phase)
  @outing = next
  if @place != last_place or @current.phase != last_phase {
    @question_index = opening_question(@current)
    @picked = opening_pick(@current)
  }

  if @place != last_place { playback.start_over() }
}

live other_tabs = storage.watch(kept.prefix, on.outside_change: catch_up())

// Takes in the moves that another tab has made in this round. A reveal is final, even if unsaved.
fn catch_up() {
  if @outing is not :ordinary(_) { return }
  newest = kept.load(@shown) else return
  if moves.of(newest) == @kept_moves or @is_revealed { return }
  @kept_moves = moves.of(newest)
  move_on_to(:ordinary(newest))
  records.read_again()
}

// Every move but a breath goes through here. A tab that was asleep may not have heard of another's
// moves, so it catches up first, and drops a move that was meant for a part of the round that's over.
fn play(move: fn(edit Round)) {
  meant_for = (copy @place, copy @current.phase)
  catch_up()
  if (@place, @current.phase) != meant_for { return }

  var played = copy @current
  move(edit played)
  if moves.of(played) == moves.of(@current) { return }
  var next = copy @outing
  next.record(played)
  if next is :ordinary(_) and kept.save(played) { @kept_moves = moves.of(played) }
  if played.total() is some(total) { records.add(@shown.dive, total) }
  if next.score() is some(points) { records.add_expedition(points) }
  move_on_to(next)
}

pub fn go_on() {
  var next = copy @outing
  next.go_on()
  move_on_to(next)
}

pub fn film_more() {
  if not @outing.can_breathe() { return }
  end = @film.last_tick()
  @outing.breathe()
  playback.play_from(end)
}

task guard_round {
  run while @current.is_under_way() and moves.of(@current) != @kept_moves

  (title, detail) = leaving_question()
  await router.ask_before_leaving("{title} {detail}")
}

pub fn leaving_question() -> (Text, Text) {
  match @outing {
    :ordinary(_) => ("Leave this colony?", "Your guesses so far won't be scored.")
    :expedition(_, _) => ("Leave this expedition?", "It has no score until its third reveal.")
  }
}

pub fn can_point_at(crab: CrabId) -> Bool {
  asked = @question else return true
  @shown.colony.are_neighbors(asked.crab, crab)
}

pub fn point_at(crab: CrabId) {
  if @question is none {
    @picked = crab
  } else {
    play((edit it) => _ = it.answer(@question_index, crab))
  }
}

pub fn place_lamp() {
  if @picked is some(crab) { play((edit it) => it.place_lamp(crab)) }
}

pub fn accuse() {
  if @picked is some(crab) { play((edit it) => it.accuse(crab)) }
}

pub fn show_question(index: Size) {
  if index < @current.questions.size { @question_index = index }
}

pub fn finish() { play((edit it) => it.finish()) }
