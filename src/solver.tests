import ./samples { ada, ben, cleo, guilty, innocent, lying, settled_puzzle, unsettled_puzzle }

test "finds the culprit and the liar" {
  solution = solve(settled_puzzle()) else panic("the sample has one answer")
  expect solution.culprit == ada
  expect solution.suspects_found(:lying) == [ada]
  expect solution.suspects_found(:truthful) == [ben, cleo]
}

test "a suspect who only might be lying isn't called a liar" {
  solution = solve(unsettled_puzzle()) else panic("the sample has one answer")
  expect solution.culprit == ada
  expect solution.suspects_found(:lying) == [cleo]
  expect solution.suspects_found(:unsettled) == [ada, ben]
  expect solution.unsettled_liar_count() == 1
}

test "a puzzle with two possible culprits has no solution" {
  expect solve(Puzzle { ..unsettled_puzzle(), liar_count: 1 }) is none
}

test "a puzzle that contradicts itself has no solution" {
  paradox = Puzzle {
    statements: [:plain(lying(ada)), :plain(guilty(ada)), :plain(innocent(ada))],
    liar_count: each(1, 2),
  }

  expect solve(paradox) is none
}
