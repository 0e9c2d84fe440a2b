import ./samples {
  ada, ben, cleo, dev, guilty, innocent, lying, settled_puzzle, truthful, unsettled_puzzle,
}

test "takes the short way to a contradiction" {
  argument =
    shortest_argument(settled_puzzle(), cleo, :contradiction) else panic("Cleo is innocent")

  // Ben's statement could be judged too, but isn't needed.
  expect argument.steps == [
    Step { clue: :statement(ada), given: [innocent(ben)], outcome: :finds([lying(ada)]) },
    Step { clue: :statement(cleo), given: [innocent(ada)], outcome: :finds([lying(cleo)]) },
    Step { clue: :liar_count, given: [lying(ada), lying(cleo)], outcome: :contradiction },
  ]
}

test "finds no contradiction for the culprit" {
  expect shortest_argument(settled_puzzle(), ada, :contradiction) is none
}

test "can't show what isn't forced" {
  expect shortest_argument(unsettled_puzzle(), ada, :facts([lying(cleo)])) is not none
  expect shortest_argument(unsettled_puzzle(), ada, :facts([lying(each(ada, ben))])) is none
}

test "reasons back from a speaker to what they said" {
  knowledge = Knowledge { culprit: ada, is_lying: [true, false, none, none, none, none] }
  promise = Statement.joined(guilty(ada), :if_then, lying(cleo))
  expect knowledge.unpack(ben, promise) == Step {
    clue: :statement(ben),
    given: [truthful(ben), guilty(ada)],
    outcome: :finds([lying(cleo)]),
  }

  expect knowledge.unpack(ada, :joined(lying(cleo), :one_or_both, truthful(dev))) == Step {
    clue: :statement(ada),
    given: [lying(ada)],
    outcome: :finds([truthful(cleo), lying(dev)]),
  }

  expect knowledge.unpack(ada, :joined(lying(cleo), :both, truthful(dev))) is none
}

// The statements may be anything, such as a paradox or a remark about someone who isn't there.
test "whatever it finds is sound" (
  statements: [Statement; 6],
  size: puzzle.SuspectCount,
  liar_count: puzzle.LiarCount,
) {
  any_puzzle = Puzzle { statements: copy statements[..size], liar_count: min(liar_count, size - 1) }
  for suspect in any_puzzle.suspects() {
    argument = shortest_argument(any_puzzle, suspect, :contradiction) else continue
    expect argument.is_sound(any_puzzle) and argument.ends_in_contradiction()
  }
}
