// The best score in each dive, which the browser keeps.
import json { Json }
import storage
import ../rules/dive { Dive }

// The scores are kept under the dives' names.
data Records { best: Map<Text, Int> = Map() }
Records is Json

live saved = storage.slot("records", Records {})

pub fn best(level: Dive) -> Int? { @saved.value.best.get(level.name) }

pub fn read_again() { @saved.read_again() }

pub fn add(level: Dive, total: Int) {
  @saved.change(it => it.best[level.name] = max(it.best.get(level.name) else 0, total))
}
