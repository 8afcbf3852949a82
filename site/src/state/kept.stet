// The rounds that the browser keeps. Each has a key of its own, so that neither a damaged round nor
// a tab on another colony can harm the rest.
import json
import ../rules/moves { Moves }
import ../rules/puzzle { Puzzle }
import ../rules/round { Round }

pub const prefix = "round/"

fn key_of(shown: Puzzle) -> Text { "{prefix}{shown.dive.name}/{shown.seed}" }

// A round that's damaged, or that breaks a rule, counts as none.
pub fn load(shown: Puzzle) -> Round? {
  text = try Storage.get(:local, key_of(shown))
  (try json.try_decode<Moves>(text)).replay(shown)
}

// Gives false if the browser wouldn't keep it.
pub fn save(played: Round) -> Bool {
  Storage.set(:local, key_of(played.puzzle), json.encode(moves.of(played)))
}
