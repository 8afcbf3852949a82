// The round or the expedition that's being played, and what the player is looking at in it.
import storage
import ../rules/colony { CrabId, leader }
import ../rules/dive { Dive }
import ../rules/gap
import ../rules/moves
import ../rules/outing { Outing }
import ../rules/round { Round }
import ../rules/score { question_count }
import ./address
import ./kept
import ./opening
import ./playback
import ./records

pub var outing = opening.in_address()
pub live current: Round = @outing.round()
pub var question_index: Size = opening_question(@current)
var picked: CrabId? = opening_pick(@current)

// The moves when this tab last loaded or saved them. Any since then couldn't be saved.
var kept_moves = kept.text_of(@outing)
pub live has_unsaved_moves = kept.text_of(@outing) != @kept_moves

pub live shown = @current.puzzle
pub live film = @outing.film()
pub live is_revealed = @current.phase is :revealed(_)

live question = if @current.phase is :linking(_) {
  some(@current.questions[@question_index])
} else {
  none
}

// The crab that the panel is about, and the one that the player has pointed at. They differ only
// during a question.
pub live subject: CrabId? = if @question is some(asked) { asked.crab } else { @picked }
pub live chosen: CrabId? = if @question is some(asked) { asked.answer } else { @picked }

// The crabs whose traces are shown.
pub live compared: List<CrabId> = match @subject {
  some(crab) if not @is_revealed => [crab] + @shown.colony.neighbors_of(crab)
  some(crab) if crab == leader => [crab] + @shown.colony.followers_of(crab)
  some(crab) => @shown.colony.chain_to(crab)
  none => []
}

pub fn name_of(crab: CrabId) -> Text { @shown.names[crab] }

pub fn gap_of(crab: CrabId) -> Int? { gap.between(@outing, try @subject, crab) }

fn opening_question(played: Round) -> Size {
  played.questions.find_where(asked => asked.answer is none) else (question_count - 1)
}

// The reveal opens on the chain from the leader to the accused. A right guess has no such chain, so
// it gets that of the last crab that was asked about.
fn opening_pick(played: Round) -> CrabId? {
  :revealed(accused) = played.phase else return none
  if accused == leader { played.questions.last()?.crab } else { accused }
}

// A view with this key starts afresh in each colony.
pub live colony_key = "{@shown.dive.name} {@shown.number}"

live place = @outing.place()

pub fn start(level: Dive) {
  leave_for(opening.of_colony(level, opening.fresh_colony(level)))
  address.name_only(level)
}

pub fn start_expedition(number: u32) { leave_for(opening.of_expedition(number)) }
pub fn deal_expedition() { start_expedition(opening.fresh_expedition()) }

fn leave_for(next: Outing) {
  if @outing.is_under_way() { kept.leave(@outing) }
  @kept_moves = kept.text_of(next)
  move_on_to(next)
}

fn move_on_to(next: Outing) {
  (last_place, last_phase) = (copy @place, copy @current.phase)
  @outing = next
  if @place != last_place or @current.phase != last_phase {
    @question_index = opening_question(@current)
    @picked = opening_pick(@current)
  }

  // A breath that couldn't be saved may have given way, and taken its ticks with it.
  if @place != last_place or not @film.has(playback.tick) { playback.start_over() }
}

live other_rounds = storage.watch(kept.round_prefix, on.outside_change: catch_up())
live other_expeditions = storage.watch(kept.expedition_prefix, on.outside_change: catch_up())

// Takes in the moves that another tab has made.
fn catch_up() {
  newest = opening.newest(@outing) else return

  // Its reveals count even if this tab keeps its own moves.
  records.count(newest)
  if not @outing.gives_way_to(newest, kept.text_of(newest) != @kept_moves) { return }
  @kept_moves = kept.text_of(newest)
  move_on_to(newest)
}

fn keep(next: Outing) {
  if kept.save(next) { @kept_moves = kept.text_of(next) }
  move_on_to(next)
}

// Every move but a breath goes through here. A tab that was asleep may not have heard of another's
// moves, so it catches up first, and drops a move that was meant for a part of the round that's
// over.
fn play(move: fn(edit Round)) {
  meant_for = (copy @place, copy @current.phase)
  catch_up()
  if (@place, @current.phase) != meant_for { return }

  var played = copy @current
  move(edit played)
  if moves.of(played) == moves.of(@current) { return }
  var next = copy @outing
  next.record(played)
  keep(next)
}

pub fn film_more() {
  meant_for = copy @place
  catch_up()
  if @place != meant_for or not @outing.can_breathe() { return }

  end = @film.last_tick()
  var next = copy @outing
  next.breathe()
  keep(next)
  playback.play_from(end)
}

pub fn can_point_at(crab: CrabId) -> Bool {
  asked = @question else return true
  @shown.colony.are_neighbors(asked.crab, crab)
}

pub fn point_at(crab: CrabId) {
  if @question is none {
    @picked = crab
  } else {
    play((edit it) => _ = it.answer(@question_index, crab))
  }
}

pub fn place_lamp() {
  if @picked is some(crab) { play((edit it) => it.place_lamp(crab)) }
}

pub fn accuse() {
  if @picked is some(crab) { play((edit it) => it.accuse(crab)) }
}

pub fn show_question(index: Size) {
  if index < @current.questions.size { @question_index = index }
}

pub fn finish() { play((edit it) => it.finish()) }

pub fn go_on() {
  catch_up()
  var next = copy @outing
  next.go_on()
  move_on_to(next)
}
