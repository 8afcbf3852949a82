// The round or the expedition that's being played.
import storage
import ../rules/colony { CrabId }
import ../rules/dive { Dive }
import ../rules/moves
import ../rules/outing { Outing }
import ../rules/round { Round }
import ./address
import ./kept
import ./opening
import ./pick
import ./playback
import ./records

pub var outing = opening.in_address()
pub live current: Round = @outing.round()

// The moves when this tab last loaded or saved them. Any since then couldn't be saved.
var kept_moves = kept.text_of(@outing)
pub live has_unsaved_moves = kept.text_of(@outing) != @kept_moves

pub live shown = @current.puzzle
pub live film = @outing.film()
pub live is_revealed = @current.phase is :revealed(_)

pub fn name_of(crab: CrabId) -> Text { @shown.names[crab] }

// A view with this key starts afresh in each colony.
pub live colony_key = "{@shown.dive.name} {@shown.number}"

live place = @outing.place()

pub fn start(level: Dive) {
  leave_for(opening.of_colony(level, opening.fresh_colony(level)))
  address.name_only(level)
}

pub fn start_expedition(number: u32) { leave_for(opening.of_expedition(number)) }
pub fn deal_expedition() { start_expedition(opening.fresh_expedition()) }

fn leave_for(next: Outing) {
  if @outing.is_under_way() { kept.leave(@outing) }
  @kept_moves = kept.text_of(next)
  move_on_to(next)
}

fn move_on_to(next: Outing) {
  (last_place, last_phase) = (copy @place, copy @current.phase)
  @outing = next
  if @place != last_place or @current.phase != last_phase { pick.start_over() }

  // A breath that couldn't be saved may have given way, and taken its ticks with it.
  if @place != last_place or not @film.has(playback.tick) { playback.start_over() }
}

live other_rounds = storage.watch(kept.round_prefix, on.outside_change: catch_up())
live other_expeditions = storage.watch(kept.expedition_prefix, on.outside_change: catch_up())

// Takes in the moves that another tab has made.
fn catch_up() {
  newest = opening.newest(@outing) else return

  // Its reveals count even if this tab keeps its own moves.
  records.count(newest)
  if not @outing.gives_way_to(newest, kept.text_of(newest) != @kept_moves) { return }
  @kept_moves = kept.text_of(newest)
  move_on_to(newest)
}

fn keep(next: Outing) {
  if kept.save(next) { @kept_moves = kept.text_of(next) }
  move_on_to(next)
}

// Every move but a breath goes through here. A tab that was asleep may not have heard of another's
// moves, so it catches up first, and drops a move that was meant for a part of the round that's
// over.
pub fn play(move: fn(edit Round)) {
  meant_for = (copy @place, copy @current.phase)
  catch_up()
  if (@place, @current.phase) != meant_for { return }

  var played = copy @current
  move(edit played)
  if moves.of(played) == moves.of(@current) { return }
  var next = copy @outing
  next.record(played)
  keep(next)
}

pub fn film_more() {
  meant_for = copy @place
  catch_up()
  if @place != meant_for or not @outing.can_breathe() { return }

  end = @film.last_tick()
  var next = copy @outing
  next.breathe()
  keep(next)
  playback.play_from(end)
}

pub fn finish() { play((edit it) => it.finish()) }

pub fn go_on() {
  catch_up()
  var next = copy @outing
  next.go_on()
  move_on_to(next)
}
