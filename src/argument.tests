import ./samples { ada, ben, cleo, dev, guilty, innocent, lying, settled_puzzle, truthful }

fn is_sound_against_cleo(steps: List<Step>) -> Bool {
  Argument { suspect: cleo, steps }.is_sound(settled_puzzle())
}

// Ada says that Ben did it.
fn ada_lies() -> Step {
  Step { clue: :statement(ada), given: [innocent(ben)], outcome: :finds([lying(ada)]) }
}

fn the_rest_are_truthful() -> Step {
  Step { clue: :liar_count, given: [lying(ada)], outcome: :finds([truthful(ben), truthful(cleo)]) }
}

// Cleo says that Ben is truthful and Ada did it.
fn cleo_is_caught() -> Step {
  Step { clue: :statement(cleo), given: [truthful(cleo), innocent(ada)], outcome: :contradiction }
}

test "a sound argument is accepted" {
  expect is_sound_against_cleo([ada_lies(), the_rest_are_truthful(), cleo_is_caught()])
}

test "a step can't use what only a later step shows" {
  expect not is_sound_against_cleo([the_rest_are_truthful(), ada_lies(), cleo_is_caught()])
}

test "a step can't use its own finding" {
  expect not is_sound_against_cleo([Step { ..ada_lies(), given: [lying(ada)] }])
}

test "a step can't go against the supposition" {
  step = Step { clue: :statement(ada), given: [guilty(ben)], outcome: :finds([truthful(ada)]) }
  expect not is_sound_against_cleo([step])
  expect not Argument { suspect: ben, steps: [ada_lies()] }.is_sound(settled_puzzle())
}

test "a step has to name the right clue and all the facts that it needs" {
  expect not is_sound_against_cleo([Step { ..ada_lies(), clue: :statement(ben) }])
  expect not is_sound_against_cleo([Step { ..ada_lies(), clue: :statement(dev) }])
  expect not is_sound_against_cleo([Step { ..ada_lies(), given: [] }])
}

test "a contradiction can't just be announced, though Cleo is innocent" {
  step = Step { clue: :liar_count, given: [lying(ada)], outcome: :contradiction }
  expect not is_sound_against_cleo([ada_lies(), step])
}
