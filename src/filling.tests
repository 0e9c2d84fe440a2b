import ./puzzle { LiarCount }
import ./samples { ada, ben, guilty, lying, sample_story, settled_puzzle, truthful }

fn filled(
  seed: Int,
  statements: List<Statement?>,
  liar_count: LiarCount,
  draws: Int = max_draws,
) -> Puzzle {
  var rng = random.new(seed), story = sample_story()
  story.people.truncate(statements.size)
  draft_key(edit rng, Draft { story, statements, liar_count }, draws).puzzle()
}

test "a draft with nothing to fill is the same whatever the seed" (seed: Int) {
  expect filled(seed, settled_puzzle().statements.map(statement => some(statement)), 1)
    == settled_puzzle()
}

test "however many of a puzzle's statements are blanked, they're filled and the rest are kept" {
  size = each(3..=6)
  original = filled(0, List.filled(size, none), each(1..size))
  kept = each(1..size)
  var statements = original.statements.map(statement => some(statement))
  for speaker in kept..size { statements[speaker] = none }

  puzzle = filled(1, statements, original.liar_count)
  expect puzzle.statements[..kept] == original.statements[..kept] and flaws(puzzle) == []
}

test "a draft that's all blank gets the maker's first puzzle that has no flaw" {
  seed = each(0..100)
  var rng = random.new(seed), expected = make_key(edit rng, 3, 1)
  while not flaws(expected.puzzle()).is_empty() { expected = make_key(edit rng, 3, 1) }

  expect filled(seed, [none, none, none], 1) == expected.puzzle()
}

test "the columnist's own flaws stay, and none is added" (seed: Int) {
  puzzle = filled(seed, [:plain(guilty(ada)), :plain(guilty(ada)), none, none], 1)
  expect flaws(puzzle) == [:confession(ada), :echo(ada, ben)]
}

test "gives up on a draft that nothing can mend" {
  expect filled(
    1,
    [:plain(truthful(ben)), :plain(lying(ada)), none],
    1,
    draws: 2000,
  ) fails NoFilling {}
}
