// The page's address, which is written and read only here. It names an expedition, as in
// ?expedition=7, or a dive and perhaps one of its colonies, as in ?dive=gloom&colony=7.
import router
import ../rules/dive { Dive }
import ../rules/outing { Outing }
import ./game
import ./session

pub fn of(opened: Outing) -> Href {
  match opened {
    :ordinary(played) => "?dive={played.puzzle.dive.name}&colony={played.puzzle.number}"
    :expedition(trip, _) => of_expedition(trip.number)
  }
}

pub fn of_expedition(number: u32) -> Href { "?expedition={number}" }

// Each of these is none if it's missing or bad.
pub fn expedition() -> u32? { number_after("expedition") }
pub fn dive() -> Dive? { Dive.from_name(try router.query("dive")) }
pub fn colony() -> u32? { number_after("colony") }

fn number_after(name: Str) -> u32? { u32.of(try router.query(name)?.to_int()) }

// This keeps a reload from going back to the colony that a link named.
pub fn name_only(level: Dive) { router.replace("?dive={level.name}") }

// A reload comes back to an expedition as soon as it's open, and to a round from its first move.
task name_outing {
  run while session.outing is :expedition(_, _) or game.current.is_under_way() or game.is_revealed
  restart on session.outing.place()

  router.replace(of(session.outing))
}
