// The rounds that the browser keeps. Each has a key of its own, so that neither a damaged round nor
// a tab on another colony can harm the rest.
import json
import ../rules/dive { Dive }
import ../rules/moves { Moves }
import ../rules/puzzle { Puzzle }
import ../rules/round { Round }

pub const prefix = "round/"

// Under this is the key of the round that had the latest move.
const latest_key = "latest"

fn key_for(level: Dive, seed: u32) -> Text { "{prefix}{level.name}/{seed}" }
fn key_of(shown: Puzzle) -> Text { key_for(shown.dive, shown.seed) }

fn puzzle_at(key: Str) -> Puzzle? {
  (level, seed) = (try key.strip_prefix(prefix)).cut('/')
  Puzzle(try Dive.from_name(level), try u32.of(try seed?.to_int()))
}

pub fn has(level: Dive, seed: u32) -> Bool { Storage.get(:local, key_for(level, seed)) is not none }

// A round that's damaged, or that breaks a rule, counts as none.
pub fn load(shown: Puzzle) -> Round? {
  text = try Storage.get(:local, key_of(shown))
  (try json.try_decode<Moves>(text)).replay(shown)
}

// Gives false if the browser wouldn't keep it.
pub fn save(played: Round) -> Bool {
  key = key_of(played.puzzle)
  if not Storage.set(:local, key, json.encode(moves.of(played))) { return false }

  // If there's no room for this, the round still opens by its link.
  _ = Storage.set(:local, latest_key, key)
  true
}

pub fn latest() -> Round? { load(try puzzle_at(try Storage.get(:local, latest_key))) }

// A round that's been left is no longer the latest, but it stays kept.
pub fn leave(shown: Puzzle) {
  if Storage.get(:local, latest_key) == key_of(shown) { _ = Storage.set(:local, latest_key, none) }
}
