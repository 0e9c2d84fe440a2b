import ./samples {
  ada, ben, cleo, guilty, innocent, lying, sample_story, settled_puzzle, truthful, unsettled_puzzle,
}

fn ada_says(statement: Statement) -> Text { speech(sample_story(), ada, statement) }

expect ada_says(:plain(innocent(ada))) == "I didn’t eat the cake."
expect ada_says(:joined(lying(ben), :both, guilty(cleo))) == "Ben is lying, and Cleo ate the cake."

expect ada_says(:joined(guilty(ben), :one_or_both, truthful(cleo)))
  == "Either Ben ate the cake or Cleo is telling the truth, or both."

expect ada_says(:joined(guilty(ben), :one_not_both, guilty(cleo)))
  == "Either Ben ate the cake or Cleo ate it, but not both."

expect ada_says(:joined(innocent(ben), :if_then, guilty(cleo)))
  == "If Ben didn’t eat the cake, then Cleo ate it."

expect rule(settled_puzzle())
  == "Exactly one suspect ate the cake. Exactly one of the three is lying."

expect rule(unsettled_puzzle())
  == "Exactly one suspect ate the cake. Exactly two of the three are lying."

test "any statement with the word or says whether both parts may be true" (statement: Statement) {
  said = ada_says(statement)
  if said.words().has("or") {
    expect said.ends_with(", or both.") or said.ends_with(", but not both.")
  }
}

test "the small print explains an if only when someone says one" {
  with_if = Puzzle {
    statements: [
      :plain(lying(ben)),
      :plain(lying(ada)),
      :joined(lying(ada), :if_then, guilty(ben)),
    ],
    liar_count: 1,
  }

  expect small_print(with_if).any(note => note.contains("“if”"))
  expect not small_print(settled_puzzle()).any(note => note.contains("“if”"))
}
