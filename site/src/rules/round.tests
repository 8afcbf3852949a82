import ./colony { leader }
import ./dive { Dive }

test "right answers all through score 100" {
  var played = Round(Puzzle(each(Dive.all), each(1, 2, 3)))
  played.accuse(leader)
  for index in 0..5 {
    model =
      played.puzzle.colony.model_of(played.questions[index].crab) else panic("it's the leader")
    expect played.answer(index, model)
  }

  expect played.total() is none and played.unanswered() == 0
  played.finish()
  expect played.total() == 100
}

test "the questions are about five different followers, and never the accused" {
  var played = Round(Puzzle(:glow, 5))
  accused = each(0..24)
  played.accuse(accused)
  asked = Set.of(played.questions.map(question => question.crab))
  expect played.questions.size == 5 and asked.size == 5
  expect not asked.has(leader) and not asked.has(accused)
}

test "there's no reveal without an accusation" {
  var played = Round(Puzzle(:glow, 5))
  played.finish()
  expect played.phase == :watching
}

fn lit_crabs(played: Round) -> List<CrabId> {
  played.puzzle.colony.in_reading_order().filter(crab => played.is_lit(crab)).sorted()
}

test "a lamp lights a crab and its neighbors, and a second one there isn't spent" {
  var played = Round(Puzzle(:gloom, 5))
  expect lit_crabs(played) == []
  played.place_lamp(9)
  played.place_lamp(9)
  expect lit_crabs(played) == (played.puzzle.colony.neighbors_of(9) + [9]).sorted()
  expect played.lamps_left() == 2
  played.accuse(9)
  expect lit_crabs(played).size == 36
}
