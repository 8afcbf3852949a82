// The round or the expedition that's being played, and what the player can do with it.
import ../rules/colony { CrabId }
import ../rules/dive { Dive }
import ../rules/expedition { ticks_per_breath }
import ../rules/round { Round }
import ./address
import ./opening
import ./playback
import ./session

pub live current: Round = session.outing.round()
pub live shown = @current.puzzle
pub live film = session.outing.film()
pub live is_revealed = @current.phase is :revealed(_)

// A view with this key starts afresh in each colony.
pub live colony_key = "{@shown.dive.name} {@shown.number}"

pub fn name_of(crab: CrabId) -> Text { @shown.names[crab] }

pub fn start(level: Dive) {
  session.leave_for(opening.of_colony(level, opening.fresh_colony(level)))
  address.name_only(level)
}

pub fn start_expedition(number: u32) { session.leave_for(opening.of_expedition(number)) }
pub fn deal_expedition() { start_expedition(opening.fresh_expedition()) }

// Makes a move in the round, unless another tab has ended the part that it was meant for.
pub fn play(move: fn(edit Round)) {
  meant_for = copy @current.phase
  _ = session.take_step((edit next) => {
    var played = copy next.round()
    if played.phase != meant_for { return }
    move(edit played)
    next.record(played)
  })
}

pub fn finish() { play((edit it) => it.finish()) }

pub fn film_more() {
  has_breathed = session.take_step((edit it) => it.breathe())
  if has_breathed { playback.play_from(@film.last_tick() - ticks_per_breath) }
}

pub fn go_on() { _ = session.take_step((edit it) => it.go_on()) }
