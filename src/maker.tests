import ./puzzle { max_suspects, min_suspects }
import ./samples { ada, ben, cleo, guilty, innocent, lying, truthful }

fn key_for(seed: Int, suspect_count: SuspectCount, liar_count: LiarCount) -> Key {
  var rng = random.new(seed)
  make_key(edit rng, suspect_count, liar_count)
}

test "makes a puzzle of every size, in which someone has to be lying" {
  suspect_count = each(min_suspects..=max_suspects)
  key = key_for(each(0..3), suspect_count, each(1..suspect_count))
  expect key.eliminations.size == suspect_count - 1
  expect not key.solution.suspects_found(:lying).is_empty()
}

test "every hand of forms can be filled, so that making a puzzle always ends" {
  suspect_count = each(min_suspects..=max_suspects)
  var rng = random.new(0), hands = Set<List<Form>>()
  for _ in 0..1000 {
    hands.add(deal_forms(edit rng, suspect_count).sorted_by(form => "{form}"))
  }

  for hand in hands {
    for liar_count in 1..suspect_count {
      expect fill_forms(edit rng, hand, liar_count).puzzle().size() == suspect_count
    }
  }
}

fn key_of_each_size() -> Key {
  suspect_count = each(min_suspects..=max_suspects)
  key_for(each(0..20), suspect_count, each(1..suspect_count))
}

test "every size has a plain statement, and as many of and, or and if as it has room for" {
  statements = key_of_each_size().puzzle().statements
  expect statements.any(statement => statement is :plain(_))
  has_word = [
    statements.any(statement => statement is :joined(_, :both, _)),
    statements.any(statement => statement is :joined(_, :one_or_both | :one_not_both, _)),
    statements.any(statement => statement is :joined(_, :if_then, _)),
  ]

  expect has_word.count(has => has) == if statements.size == 3 { 2 } else { 3 }
}

test "everyone is mentioned, has words of their own, and says of themselves only that they're innocent" {
  statements = key_of_each_size().puzzle().statements
  for speaker, statement in statements {
    expect statements.any(other => other.parts().any(fact => fact.about == speaker))
    expect statements.count(other => other == statement) == 1
    expect statement.parts().all(fact => fact.about != speaker or fact == innocent(speaker))
  }
}

test "someone has to be lying, and the eliminations use every statement and the count of liars" {
  key = key_of_each_size()
  expect not key.solution.suspects_found(:lying).is_empty()

  steps = key.eliminations.flat_map(argument => argument.steps)
  expect steps.any(step => step.clue is :liar_count)
  for speaker in 0..key.puzzle().size() {
    expect steps.any(step => step.clue == :statement(speaker))
  }
}

test "a year of puzzles has no repeats, and spreads the guilt around" {
  keys = List.filled_by(52, seed => key_for(seed, 4, 2))
  expect Set.of(keys.map(key => key.puzzle().statements)).size == 52
  for suspect in 0..4 {
    expect keys.count(key => key.solution.culprit == suspect) >= 6
  }
}

test "nobody says that they ate the cake, talks about their own honesty or says something empty" {
  expect sounds_natural(:plain(innocent(ada)), ada)
  expect not sounds_natural(:plain(each(guilty(ada), lying(ada), truthful(ada))), ada)
  expect not sounds_natural(:joined(guilty(ben), :if_then, innocent(cleo)), ada)
  expect not sounds_natural(:joined(guilty(ben), :one_or_both, guilty(cleo)), ada)
  expect not sounds_natural(:joined(lying(ben), :one_or_both, truthful(ben)), ada)
}
