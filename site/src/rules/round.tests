import ./colony { leader }
import ./dive { Dive }

test "right answers all through score 100" {
  var played = Round(Puzzle(each(Dive.all), each(1, 2, 3)))
  played.accuse(leader)
  for index in 0..5 {
    model =
      played.puzzle.colony.model_of(played.questions[index].crab) else panic("it's the leader")
    expect played.answer(index, model)
  }

  expect played.total() is none and played.unanswered() == 0
  played.finish()
  expect played.total() == 100
}

test "the questions are about five different followers, and never the accused" {
  var played = Round(Puzzle(:glow, 5))
  accused = each(0..24)
  played.accuse(accused)
  asked = Set.of(played.questions.map(question => question.crab))
  expect played.questions.size == 5 and asked.size == 5
  expect not asked.has(leader) and not asked.has(accused)
}

test "there's no reveal without an accusation" {
  var played = Round(Puzzle(:glow, 5))
  played.finish()
  expect played.phase == :watching
}

fn lit_crabs(played: Round) -> List<CrabId> {
  played.puzzle.colony.in_reading_order().filter(crab => played.is_lit(crab)).sorted()
}

test "a lamp lights a crab and its neighbors, and a second one there isn't spent" {
  var played = Round(Puzzle(:gloom, 5))
  expect lit_crabs(played) == []
  played.place_lamp(9)
  played.place_lamp(9)
  expect lit_crabs(played) == (played.puzzle.colony.neighbors_of(9) + [9]).sorted()
  expect played.lamps_left() == 2
  played.accuse(9)
  expect lit_crabs(played).size == 36
}

// The claims are about calls that return, so this also looks for an order of moves that panics.
type Move = lamp(u8) | accuse(u8) | answer(question: u8, neighbor: u8) | finish

test "moves in any order come to the total that a plain tally gives" (
  dive: Dive,
  number: u32,
  moves: List<Move>,
) {
  var played = Round(Puzzle(dive, number))
  crabs = copy played.puzzle.colony
  var accused: CrabId? = none, is_right = [false; 5], is_over = false
  for move in moves + [Move.accuse(1), :finish] {
    match move {
      :lamp(crab) => played.place_lamp(Int(crab) % crabs.size())
      :accuse(crab) => {
        played.accuse(Int(crab) % crabs.size())
        if accused is none { accused = Int(crab) % crabs.size() }
      }
      :answer(question, neighbor) => if accused is not none {
        index = Int(question) % 5
        asked = played.questions[index].crab
        choices = crabs.neighbors_of(asked)
        guess = choices[Int(neighbor) % choices.size]
        expect played.answer(index, guess) == not is_over
        if not is_over { is_right[index] = crabs.crabs[asked].link?.model == guess }
      }
      :finish => {
        played.finish()
        is_over = accused is not none
      }
    }

    expect (played.total() is not none) == is_over
  }

  var source = accused else panic("nobody was accused"), links = 0
  while crabs.crabs[source].link is some(link) {
    source = link.model
    links += 1
  }

  expect played.total() == [50, 30, 20, 10, 5, 2][min(links, 5)] + 10 * is_right.count(it => it)
}
