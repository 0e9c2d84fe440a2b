import ./key { explain }
import ./samples {
  ada, ben, cleo, dev, guilty, innocent, lying, sample_story, settled_puzzle, truthful,
  unsettled_puzzle,
}
import ./solver { solve }

fn reasoning_for(sample: Puzzle) -> Reasoning {
  solution = solve(sample) else panic("the sample has one answer")
  reasoning(explain(solution) else panic("the sample needs no second guess"), sample_story())
}

test "an elimination only says who would be lying, and the closing says who is" {
  result = reasoning_for(settled_puzzle())
  expect result.eliminations[1] == Section {
    suspects: [cleo],
    heading: "Ruling out Cleo",
    premise: "Suppose Cleo ate the cake.",
    steps: [
      "With Ben innocent, Ada’s statement fails, so Ada would be lying.",
      "With Ada innocent, one part of Cleo’s “and” fails, so Cleo would be lying.",
      "But with Ada and Cleo lying, there would be two liars, and the rule says exactly one.",
    ],
  }

  expect result.closing.steps == [
    "With Ben innocent, Ada’s statement fails, so Ada is lying.",
    "With Ada lying, the rule allows no more liars, so Ben and Cleo are telling the truth.",
  ]

  expect result.answer
    == ["Ada ate the cake.", "Ada is lying.", "Ben and Cleo are telling the truth."]
}

test "suspects with the same alibi share it, and an unsettled suspect isn't accused" {
  result = reasoning_for(unsettled_puzzle())
  expect result.eliminations == [
    Section {
      suspects: [ben, cleo],
      heading: "Ruling out Ben and Cleo",
      premise: "Suppose one of them ate the cake.",
      steps: [
        "With Ada innocent, Cleo’s statement holds, so Cleo would be telling the truth.",
        "With Cleo truthful, only two are left to lie, so Ada and Ben would be lying.",
        "But Ada couldn’t be lying: with Ben lying, Ada’s statement holds.",
      ],
    },
  ]

  expect result.answer == [
    "Ada ate the cake.",
    "Cleo is lying.",
    "Of Ada and Ben, exactly one is lying, but the clues don’t settle who.",
  ]
}

test "a step can find too few liars" {
  sample = settled_puzzle()
  story = sample_story()
  narrator = Narrator { puzzle: sample, story, mood: :supposed }
  too_few = Step {
    clue: :liar_count,
    given: [truthful(ada), truthful(ben), truthful(cleo)],
    outcome: :contradiction,
  }

  expect narrator.sentence(too_few)
    == "But with Ada, Ben and Cleo truthful, nobody is left to lie, and the rule says exactly one."
}

// Ada's statement joins "Ben did it" and "Dev is lying".
fn why(connective: Connective, evidence: [Fact]) -> Text {
  judgment("Ada", :joined(guilty(ben), connective, lying(dev)), evidence)
}

expect why(:both, [guilty(ben), lying(dev)]) == "both parts of Ada’s “and” hold"
expect why(:both, [truthful(dev)]) == "one part of Ada’s “and” fails"
expect why(:one_or_both, [lying(dev)]) == "one part of Ada’s statement holds, which is enough"
expect why(:one_or_both, [innocent(ben), truthful(dev)]) == "neither part of Ada’s statement holds"
expect why(:one_not_both, [innocent(ben), truthful(dev)]) == "neither part of Ada’s statement holds"
expect why(:one_not_both, [innocent(ben), lying(dev)]) == "just one part of Ada’s statement holds"
expect why(:one_not_both, [guilty(ben), lying(dev)]) == "Ada’s “not both” fails"
expect why(:if_then, [innocent(ben)]) == "Ada’s “if” doesn’t apply, which counts as true"
expect why(:if_then, [lying(dev)]) == "Ada’s “then” holds, which is enough"
expect why(:if_then, [guilty(ben), truthful(dev)]) == "Ada’s “if” applies but its “then” fails"
