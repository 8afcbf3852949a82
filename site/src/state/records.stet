// The best score in each dive and of any expedition, which the browser keeps.
import json { Json }
import storage
import ../rules/dive { Dive }

const expedition_key = "expedition"

// The scores are kept under the dives' names, and that key.
data Records { best: Map<Text, Int> = Map() }
Records is Json

live saved = storage.slot("records", Records {})

pub fn best(level: Dive) -> Int? { @saved.value.best.get(level.name) }
pub fn best_expedition() -> Int? { @saved.value.best.get(expedition_key) }

pub fn read_again() { @saved.read_again() }

pub fn add(level: Dive, total: Int) { raise(level.name, total) }
pub fn add_expedition(score: Int) { raise(expedition_key, score) }

fn raise(key: Str, score: Int) {
  @saved.change(it => it.best[key] = max(it.best.get(key) else 0, score))
}
