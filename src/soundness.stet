// Decides whether any statements at all make a puzzle that can be printed, and if not, why.
import ./key { Key, explain }
import ./puzzle { Account, Puzzle, Suspect, accounts_where }
import ./solver { solve }
import ./story { Story }

pub type Unsound = no_culprit | several_culprits(List<Suspect>) | no_liar | second_guess

pub fn Unsound.message(self, story: Story) -> Text {
  match self {
    :no_culprit => "nobody can be guilty"
    :several_culprits(suspects) => {
      names = suspects.map(suspect => story.people[suspect].name)
      "more than one could be guilty: {names.join(", ")}"
    }
    :no_liar => "no liar can be named"
    :second_guess => "the key would need a second guess"
  }
}

pub fn sound_key(puzzle: Puzzle) -> Key {
  claim if succeeds {
    result.solution.puzzle == puzzle and has_one_culprit(puzzle) and has_sure_liar(puzzle)
  }

  // It gives the first reason that applies.
  claim (fails Unsound.no_culprit) == every account: Account { not puzzle.allows(account) }
  claim (fails Unsound.several_culprits(_)) == has_several_culprits(puzzle)
  claim (fails Unsound.no_liar) == (has_one_culprit(puzzle) and not has_sure_liar(puzzle))

  solution = solve(puzzle) else {
    culprits = possible_culprits(puzzle)
    if culprits.is_empty() { fail Unsound.no_culprit }
    fail Unsound.several_culprits(culprits)
  }

  if solution.suspects_found(:lying).is_empty() { fail Unsound.no_liar }

  explain(solution) else fail Unsound.second_guess
}

spec fn has_several_culprits(puzzle: Puzzle) -> Bool {
  any one: Account {
    any other: Account {
      puzzle.allows(one) and puzzle.allows(other) and one.culprit != other.culprit
    }
  }
}

pub spec fn has_one_culprit(puzzle: Puzzle) -> Bool {
  (any account: Account { puzzle.allows(account) }) and not has_several_culprits(puzzle)
}

spec fn has_sure_liar(puzzle: Puzzle) -> Bool {
  any suspect in 0..puzzle.statements.size {
    every account: Account {
      if puzzle.allows(account) { account.is_liar(suspect) }
    }
  }
}

fn possible_culprits(puzzle: Puzzle) -> List<Suspect> {
  claim every suspect: Suspect {
    result.has(suspect)
      == any account: Account { puzzle.allows(account) and account.culprit == suspect }
  }

  accounts = accounts_where(account => puzzle.allows(account))
  puzzle.suspects().filter(suspect => accounts.any(account => account.culprit == suspect))
}
