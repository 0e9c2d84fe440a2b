import random
import ./maker { make_key }
import ./puzzle { Quality, accounts_where }
import ./samples {
  ada, ben, cleo, dev, guilty, innocent, lying, settled_puzzle, truthful, unsettled_puzzle,
}
import ./story { pick }

test "takes the short way to a contradiction" {
  argument =
    shortest_argument(settled_puzzle(), cleo, :contradiction) else panic("Cleo is innocent")

  // Ben's statement could be judged too, but isn't needed.
  expect argument.steps == [
    Step { clue: :statement(ada), given: [innocent(ben)], outcome: :finds([lying(ada)]) },
    Step { clue: :statement(cleo), given: [innocent(ada)], outcome: :finds([lying(cleo)]) },
    Step { clue: :liar_count, given: [lying(ada), lying(cleo)], outcome: :contradiction },
  ]
}

test "finds no contradiction for the culprit" {
  expect shortest_argument(settled_puzzle(), ada, :contradiction) is none
}

test "can't show what isn't forced" {
  expect shortest_argument(unsettled_puzzle(), ada, :facts([lying(cleo)])) is not none
  expect shortest_argument(unsettled_puzzle(), ada, :facts([lying(each(ada, ben))])) is none
}

// The statements may be anything, such as a paradox or a remark about someone who isn't there.
test "whatever it finds is sound" (
  statements: [Statement; 6],
  size: puzzle.SuspectCount,
  liar_count: puzzle.LiarCount,
) {
  any_puzzle = Puzzle { statements: copy statements[..size], liar_count: min(liar_count, size - 1) }
  for suspect in any_puzzle.suspects() {
    argument = shortest_argument(any_puzzle, suspect, :contradiction) else continue
    expect argument.is_sound(any_puzzle) and argument.ends_in_contradiction()
  }
}

// A slow model, which knows nothing of the search's kinds of step. In one step it learns all that
// one clue adds to what's known, by trying every account. It returns how many steps reach the goal.
fn fewest_steps(sample: Puzzle, suspect: Suspect, goal: Goal) -> Int? {
  accounts = accounts_where(account => sample.covers(account) and account.culprit == suspect)
  honesty_facts = sample.suspects().flat_map(about => [lying(about), truthful(about)])

  // A step that's any use settles someone's honesty, or else ends the argument.
  var reachable: List<List<Fact>> = [[]]
  for steps in 0..=sample.size() {
    var next = Set<List<Fact>>()
    for known in reachable {
      if goal is :facts(facts) and facts.all(fact => known.has(fact)) { return steps }

      possible = accounts.filter(account => known.all(fact => fact.holds(account)))
      for clue in sample.clues() {
        left = possible.filter(account => sample.agrees(clue, account))
        if not left.is_empty() {
          next.add(honesty_facts.filter(fact => left.all(account => fact.holds(account))))
        } else if goal is :contradiction {
          return steps + 1
        }
      }
    }

    reachable = next.keys()
  }

  none
}

test "no argument that uses one clue at a time is shorter than a key's" {
  size = each(3..=6)
  var rng = random.new(each(0..10))
  key = make_key(edit rng, size, each(1..size))
  for argument in key.eliminations {
    expect fewest_steps(key.puzzle(), argument.suspect, :contradiction) == argument.steps.size
  }

  forced = key.solution.suspects_found(:lying).map(about => lying(about))
    + key.solution.suspects_found(:truthful).map(about => truthful(about))
  expect fewest_steps(key.puzzle(), key.solution.culprit, :facts(forced)) == key.closing.steps.size
}

// As in the maker's puzzles, a statement's parts are about two people, and not about the speaker's
// own honesty. But this puzzle may have any number of answers.
fn unvetted_puzzle(edit rng: random.Rng, size: puzzle.SuspectCount) -> Puzzle {
  var statements = List<Statement>()
  while statements.size < size {
    subjects = rng.sample(List.filled_by(size, about => about), 2)
    first = Fact { about: subjects[0], quality: pick(edit rng, Quality.all) }
    second = Fact { about: subjects[1], quality: pick(edit rng, Quality.all) }
    if [first, second].any(
      fact => fact.about == statements.size and fact.quality.is_about_honesty
    ) {
      continue
    }

    connective = pick(edit rng, Connective.all)
    statements.push(
      if rng.chance(0.2) { :plain(first) } else { :joined(first, connective, second) }
    )
  }

  Puzzle { statements, liar_count: 1 + rng.below(size - 1) }
}

test "finds the shortest argument if there is one, in puzzles that the maker would drop too" (
  seed: Int,
  size: puzzle.SuspectCount,
) {
  var rng = random.new(seed)
  sample = unvetted_puzzle(edit rng, size)
  for suspect in sample.suspects() {
    for goal in [Goal.contradiction, :facts([lying(ada)]), :facts([truthful(ben), lying(cleo)])] {
      argument = shortest_argument(sample, suspect, goal)
      expect argument.map(found => found.steps.size) == fewest_steps(sample, suspect, goal)
      if argument is some(found) { expect found.is_sound(sample) }
    }
  }
}
