// The best score in each dive and of any expedition, which the browser keeps.
import json { Json }
import storage
import ../rules/bests
import ../rules/dive { Dive }
import ../rules/outing { Outing }
import ../rules/round { Round }
import ./session

const storage_key = "records"

data Records { best: Map<Text, Int> = Map() }
Records is Json

live saved = storage.slot(storage_key, Records {})

pub fn best(level: Dive) -> Int? { @saved.value.best.get(level.name) }
pub fn best_expedition() -> Int? { @saved.value.best.get(bests.expedition_name) }

// However a reveal comes to be open, the best scores are at least what it earned.
tested claim @are_up_to_date

live are_up_to_date = match session.outing {
  :ordinary(played) => is_counted(played)
  :expedition(trip, _) => trip.legs.all(leg => is_counted(leg.round))
    and (best_expedition() else 0) >= (trip.score() else 0)
}

fn is_counted(played: Round) -> Bool {
  (best(played.puzzle.dive) else 0) >= (played.total() else 0)
}

// An old reveal counts again, since there may have been no room for its best when it was made.
task count_what_is_open {
  restart on session.outing

  count(session.outing)
}

// Counts every reveal in a round or an expedition, and saves any best that the browser lacks.
pub fn count(opened: Outing) {
  @saved.read_again()
  earned = bests.of(opened)
  if earned.is_empty() { return }

  // After a failed save, the slot neither hears another tab's bests nor will `change` them. So its
  // own are merged with those in storage.
  stored = in_storage() else Records {}
  merged = bests.higher(bests.higher(stored.best, @saved.value.best), earned)
  if merged != stored.best or @saved.has_failed { @saved.set(Records { best: merged }) }
}

fn in_storage() -> Records? {
  json.try_decode<Records>(try Storage.get(:local, storage_key))
}
