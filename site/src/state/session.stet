// What this tab has open, kept in step with the browser's storage and with other tabs.
import storage
import ../rules/outing { Outing }
import ./kept
import ./opening
import ./pick
import ./playback
import ./records

pub var outing = opening.in_address()
live moves = kept.text_of(@outing)

// The moves when this tab last loaded or saved them. Any since then couldn't be saved.
var kept_moves = @moves

pub live has_unsaved_moves = @moves != @kept_moves

// This alone changes the two vars. `is_kept` says that `next` has just been loaded or saved.
fn show(next: Outing, is_kept: Bool) {
  is_new_place = next.place() != @outing.place()
  is_new_phase = next.round().phase != @outing.round().phase
  @outing = next
  if is_kept { @kept_moves = @moves }
  if is_new_place or is_new_phase { pick.start_over() }

  // A breath that couldn't be saved may have given way, and taken its ticks with it.
  if is_new_place or not next.film().has(playback.tick) { playback.start_over() }
}

pub fn leave_for(loaded: Outing) {
  if @outing.is_under_way() { kept.leave(@outing) }
  show(loaded, is_kept: true)
}

// Every move goes through here. A tab that was asleep may not have heard of another's moves, so it
// catches up first, and drops a step that was meant for some other place. Returns whether the step
// made a move, saved or not.
pub fn take_step(step: fn(edit Outing)) -> Bool {
  meant_for = @outing.place()
  catch_up()
  if @outing.place() != meant_for { return false }

  var next = copy @outing
  step(edit next)
  has_moved = kept.text_of(next) != @moves
  show(next, is_kept: has_moved and kept.save(next))
  has_moved
}

live other_rounds = storage.watch(kept.round_prefix, on.outside_change: catch_up())
live other_expeditions = storage.watch(kept.expedition_prefix, on.outside_change: catch_up())

// Takes in the moves that another tab has made. Their reveals count for the bests, even if this tab
// keeps its own moves.
fn catch_up() {
  newest = opening.newest(@outing) else return
  records.count(newest)
  has_new_moves = kept.text_of(newest) != @kept_moves
  if @outing.gives_way_to(newest, has_new_moves) { show(newest, is_kept: true) }
}
