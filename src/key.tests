import ./samples { ada, ben, cleo, dev, innocent, lying, settled_puzzle, truthful }
import ./solver { solve }

fn key_for(sample: Puzzle) -> Key? {
  explain(solve(sample) else panic("the sample has one answer"))
}

test "rules out each innocent suspect, and settles everyone's honesty" {
  key = key_for(settled_puzzle()) else panic("the sample needs no second guess")
  expect key.eliminations.map(argument => argument.suspect) == [ben, cleo]
  expect key.closing.steps.flat_map(step => step.findings())
    == [lying(ada), truthful(ben), truthful(cleo)]
}

test "says nothing of a suspect who only might be lying" {
  // If Ada is innocent, only Ben can be lying. If she's guilty, she and Ben just accuse each other.
  sample = Puzzle {
    statements: [
      :joined(innocent(ada), :one_or_both, lying(ben)),
      :plain(lying(ada)),
      :plain(innocent(ada)),
    ],
    liar_count: 2,
  }

  key = key_for(sample) else panic("the sample needs no second guess")
  expect key.solution.suspects_found(:unsettled) == [ada, ben]
  expect key.closing.steps.flat_map(step => step.findings()) == [lying(cleo)]
}

test "has no key for a puzzle that needs a guess about who is lying" {
  // Two pairs accuse each other, so the third liar has to be the last speaker.
  sample = Puzzle {
    statements: [
      :plain(lying(ben)),
      :plain(lying(ada)),
      :plain(lying(dev)),
      :plain(lying(cleo)),
      :plain(innocent(ada)),
    ],
    liar_count: 3,
  }

  expect key_for(sample) is none
}

test "the checks refuse a key with a part missing" {
  key = key_for(settled_puzzle()) else panic("the sample needs no second guess")
  expect not rules_out_the_innocent(key.solution, key.eliminations[1..])
  expect not settles_the_liars(key.solution, Argument { suspect: ada, steps: [] })

  unfinished =
    key.eliminations.map(argument => Argument { ..argument, steps: copy argument.steps[..1] })
  expect not rules_out_the_innocent(key.solution, unfinished)
}
