import ./samples { small_colony }

test "credit goes by copying links, and not by how near a crab sits or how late it is" {
  crabs = small_colony()
  expect List.filled_by(7, id => for_accusation(crabs, id)) == [50, 30, 20, 10, 10, 30, 20]
  expect [credit(4), credit(5), credit(40)] == [5, 2, 2]
}

test "only the crab's own model is a right answer" {
  crabs = small_colony()
  right = Question { crab: 2, answer: 1 }
  its_models_model = Question { crab: 2, answer: 0 }
  its_follower = Question { crab: 2, answer: 3 }
  expect for_answers(crabs, [right, Question { crab: 6, answer: 5 }]) == 20
  expect for_answers(crabs, [its_models_model, its_follower]) == 0
  expect for_answers(crabs, [Question { crab: 2 }, Question { crab: 0 }]) == 0
}
