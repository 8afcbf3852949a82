// The rounds and expeditions that the browser keeps. Each has a key of its own, so that neither a
// damaged one nor a tab on another can harm the rest.
import json
import ../rules/dive { Dive }
import ../rules/expedition { Expedition }
import ../rules/logbook { Logbook }
import ../rules/moves { Moves }
import ../rules/outing { Outing }
import ../rules/puzzle { Puzzle }
import ../rules/round { Round }

pub const round_prefix = "round/"
pub const expedition_prefix = "expedition/"

// Under this is the key of the round or expedition that had the latest move.
const latest_key = "latest"

// Moves in a mended colony have a key that ends with this. An earlier page has another puzzle for
// that number, and may still be open in a tab, so neither page may read the other's moves.
const mended_suffix = "/mended"

fn key_ending(levels: [Dive], number: u32) -> Text {
  if levels.any(level => puzzle.is_mended(level, number)) {
    "{number}{mended_suffix}"
  } else {
    "{number}"
  }
}

fn key_for(level: Dive, number: u32) -> Text {
  "{round_prefix}{level.name}/{key_ending([level], number)}"
}

fn expedition_key(number: u32) -> Text { "{expedition_prefix}{key_ending(Dive.all, number)}" }

fn key_of(opened: Outing) -> Text {
  match opened {
    :ordinary(played) => key_for(played.puzzle.dive, played.puzzle.number)
    :expedition(trip, _) => expedition_key(trip.number)
  }
}

pub fn text_of(opened: Outing) -> Text {
  match opened {
    :ordinary(played) => json.encode(moves.of(played))
    :expedition(trip, _) => json.encode(logbook.of(trip))
  }
}

fn puzzle_at(key: Str) -> Puzzle? {
  (level, number) = (try key.strip_prefix(round_prefix)).cut('/')
  Puzzle(try Dive.from_name(level), try u32.of(try number?.to_int()))
}

// Whether anything is kept of this colony, as a round or in an expedition.
pub fn has(level: Dive, number: u32) -> Bool {
  Storage.get(:local, key_for(level, number)) is not none or has_expedition(number)
}

pub fn has_expedition(number: u32) -> Bool {
  Storage.get(:local, expedition_key(number)) is not none
}

// A round that's damaged, or that breaks a rule, counts as none.
pub fn load(shown: Puzzle) -> Round? {
  text = try Storage.get(:local, key_for(shown.dive, shown.number))
  (try json.try_decode<Moves>(text)).replay(shown)
}

// So does an expedition, or one with no moves. `trip` is only for its number and its colonies.
pub fn load_expedition(trip: Expedition) -> Expedition? {
  text = try Storage.get(:local, expedition_key(trip.number))
  reopened = try (try json.try_decode<Logbook>(text)).replay(trip)
  if reopened.has_begun() { reopened } else { none }
}

// Gives false if the browser wouldn't keep it.
pub fn save(opened: Outing) -> Bool {
  key = key_of(opened)
  if not Storage.set(:local, key, text_of(opened)) { return false }

  // If there's no room for this, it still opens by its link.
  _ = Storage.set(:local, latest_key, key)
  true
}

pub fn latest() -> Outing? {
  key = try Storage.get(:local, latest_key)
  found = try load_named(key.strip_suffix(mended_suffix) else key)
  if key_of(found) == key { found } else { none }
}

fn load_named(key: Str) -> Outing? {
  number = key.strip_prefix(expedition_prefix) else return :ordinary(try load(try puzzle_at(key)))
  outing.resume(try load_expedition(Expedition(try u32.of(try number.to_int()))))
}

// What's been left is no longer the latest, but it stays kept.
pub fn leave(opened: Outing) {
  if Storage.get(:local, latest_key) == key_of(opened) { _ = Storage.set(:local, latest_key, none) }
}
