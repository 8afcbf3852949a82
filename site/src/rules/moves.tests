import ./dive { Dive }
import ./samples { one_lamp }

fn reopened(dive: Dive, text: Str) -> Round? {
  (try json.try_decode<Moves>(text)).replay(Puzzle(dive, 7))
}

// Olaf is accused, and the answers are Lint, Fern, Rita, Kiwa and none.
const glow_round = `{"lamps":[],"accused":4,"answers":[0,1,5,3,null],"is_revealed":true}`

// This also fails if a number comes to give another puzzle, which would spoil the rounds people
// have.
test "rounds that were kept by an earlier page still open" {
  expect reopened(:glow, glow_round)?.total() == 70
  expect reopened(:abyss, one_lamp)?.lamps_left() == 0
}

test "lamps that no player could have put are refused" {
  (dive, lamps) =
    each((Dive.abyss, "3,37"), (:glow, "3"), (:gloom, "3,3"), (:abyss, "48"), (:abyss, "-1"))
  expect reopened(dive, one_lamp.replace("3", lamps)) is none
}

test "guesses that no player could have made are refused" {
  (right, wrong) = each(
    (`"accused":4`, `"accused":24`),
    (`"accused":4,`, ""),
    (`"accused":4,"answers":[0,1,5,3,null]`, `"answers":[]`),
    (",null", ""),
    ("null", "null,null"),
    ("null", "0"),
    ("null", "24"),
  )
  expect reopened(:glow, glow_round.replace(right, wrong)) is none
}

test "a reveal takes no more room than its questions did, so a full browser can still keep it" {
  var played = Round(Puzzle(:glow, 7))
  played.accuse(4)
  asking = json.encode(of(played))
  played.finish()
  expect json.encode(of(played)).size <= asking.size
}
