// The rounds and expeditions that the browser keeps. Each has a key of its own, so that neither a
// damaged one nor a tab on another can harm the rest.
import json
import ../rules/dive { Dive }
import ../rules/expedition { Expedition }
import ../rules/logbook { Logbook }
import ../rules/moves { Moves }
import ../rules/outing { Outing }
import ../rules/puzzle { Puzzle }
import ../rules/round { Round }

pub const round_prefix = "round/"
pub const expedition_prefix = "expedition/"

// Under this is the key of the round or expedition that had the latest move.
const latest_key = "latest"

// A round's key is as in "round/gloom/7", and an expedition's as in "expedition/7".
fn round_key(level: Dive, number: u32) -> Text {
  "{round_prefix}{level.name}/{number}{edition([level], number)}"
}

fn expedition_key(number: u32) -> Text { "{expedition_prefix}{number}{edition(Dive.all, number)}" }

// An earlier page has another puzzle for a mended colony's number, and may still be open in a tab.
// The keys' endings differ, so that neither page reads the other's moves.
fn edition(levels: [Dive], number: u32) -> Str {
  if levels.any(level => puzzle.is_mended(level, number)) { "/mended" } else { "" }
}

fn key_of(opened: Outing) -> Text {
  match opened {
    :ordinary(played) => round_key(played.puzzle.dive, played.puzzle.number)
    :expedition(trip, _) => expedition_key(trip.number)
  }
}

pub fn text_of(opened: Outing) -> Text {
  match opened {
    :ordinary(played) => json.encode(moves.of(played))
    :expedition(trip, _) => json.encode(logbook.of(trip))
  }
}

// Whether anything is kept of this colony, as a round or in an expedition.
pub fn has(level: Dive, number: u32) -> Bool {
  Storage.get(:local, round_key(level, number)) is not none or has_expedition(number)
}

pub fn has_expedition(number: u32) -> Bool {
  Storage.get(:local, expedition_key(number)) is not none
}

// A round that's damaged, or that breaks a rule, counts as none.
pub fn load(shown: Puzzle) -> Round? {
  text = try Storage.get(:local, round_key(shown.dive, shown.number))
  (try json.try_decode<Moves>(text)).replay(shown)
}

// So does an expedition, or one with no moves. `trip` is only for its number and its colonies.
pub fn load_expedition(trip: Expedition) -> Expedition? {
  text = try Storage.get(:local, expedition_key(trip.number))
  reopened = try (try json.try_decode<Logbook>(text)).replay(trip)
  if reopened.has_begun() { reopened } else { none }
}

// Gives false if the browser wouldn't keep it.
pub fn save(opened: Outing) -> Bool {
  key = key_of(opened)
  if not Storage.set(:local, key, text_of(opened)) { return false }

  // If there's no room for this, it still opens by its link.
  _ = Storage.set(:local, latest_key, key)
  true
}

// The latest key may be damaged, or an earlier page's for another puzzle. So it counts only if it's
// exactly one of the keys that this page has for its number.
pub fn latest() -> Outing? {
  key = try Storage.get(:local, latest_key)
  number = try number_in(key)
  if key == expedition_key(number) {
    return outing.resume(try load_expedition(Expedition(number)))
  }

  level = try Dive.all.first_where(it => key == round_key(it, number))
  :ordinary(try load(Puzzle(level, number)))
}

fn number_in(key: Str) -> u32? {
  for part in key.split('/') {
    if part.to_int() is some(number) { return u32.of(number) }
  }

  none
}

// What's been left is no longer the latest, but it stays kept.
pub fn leave(opened: Outing) {
  if Storage.get(:local, latest_key) == key_of(opened) { _ = Storage.set(:local, latest_key, none) }
}
