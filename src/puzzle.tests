import ./samples { ada, ben, cleo, dev, settled_puzzle }

// Lists the results for true-true, true-false, false-true and false-false.
fn truth_table(connective: Connective) -> List<Bool> {
  [(true, true), (true, false), (false, true), (false, false)].map(
    ((first, second)) => connective.is_true(first, second)
  )
}

expect truth_table(:both) == [true, false, false, false]
expect truth_table(:one_or_both) == [true, true, true, false]
expect truth_table(:one_not_both) == [false, true, true, false]
expect truth_table(:if_then) == [true, false, true, true]

test "an account fits only if its liars are the speakers of the false statements" {
  expect settled_puzzle().allows(Account { culprit: ada, liars: 1 << ada })
  expect not settled_puzzle().allows(Account { culprit: ada, liars: 1 << ben })
}

test "one liar too many or too few doesn't fit" {
  two_liars = Puzzle { ..settled_puzzle(), liar_count: 2 }
  ada_and_cleo_lie = Account { culprit: cleo, liars: (1 << ada) | (1 << cleo) }
  expect two_liars.allows(ada_and_cleo_lie)
  expect not settled_puzzle().allows(ada_and_cleo_lie)
  expect not two_liars.allows(Account { culprit: ada, liars: 1 << ada })
}

test "nobody outside the lineup can be the culprit or make up the count of liars" {
  two_liars = Puzzle { ..settled_puzzle(), liar_count: 2 }
  expect not two_liars.allows(Account { culprit: dev, liars: (1 << ada) | (1 << cleo) })
  expect not two_liars.allows(Account { culprit: ada, liars: (1 << ada) | (1 << dev) })
}
