// The key rules out each innocent suspect, and then says who must be lying.
import ./argument { Argument }
import ./puzzle { Account, Fact, Puzzle, honesty_fact }
import ./search { shortest_argument }
import ./solver { Solution }

pub type Key {
  pub readonly solution: Solution,
  pub readonly eliminations: List<Argument>,
  pub readonly closing: Argument,
}
  claim rules_out_the_innocent(@solution, @eliminations)
  claim settles_the_liars(@solution, @closing)

pub fn Key.puzzle(self) -> read Puzzle { @solution.puzzle }

fn rules_out_the_innocent(solution: Solution, eliminations: [Argument]) -> Bool {
  solution.puzzle.suspects().all(
    suspect => suspect == solution.culprit
      or eliminations.any(argument => argument.suspect == suspect)
  )
    and eliminations.all(
      argument => argument.ends_in_contradiction() and argument.is_sound(solution.puzzle)
    )
}

fn settles_the_liars(solution: Solution, closing: Argument) -> Bool {
  closing.suspect == solution.culprit
    and closing.is_sound(solution.puzzle)
    and forced_facts(solution).all(fact => closing.steps.any(step => step.findings().has(fact)))
}

fn forced_facts(solution: Solution) -> List<Fact> {
  solution.suspects_found(:lying).map(suspect => honesty_fact(suspect, true))
    + solution.suspects_found(:truthful).map(suspect => honesty_fact(suspect, false))
}

// Returns none if some part of the answer can only be reached by a guess within a guess.
pub fn explain(solution: Solution) -> Key? {
  claim if result is some(key) { key.solution == solution }

  var eliminations = List<Argument>()
  for suspect in solution.puzzle.suspects() {
    if suspect == solution.culprit { continue }
    eliminations.push(try shortest_argument(solution.puzzle, suspect, :contradiction))
  }

  closing = try shortest_argument(solution.puzzle, solution.culprit, :facts(forced_facts(solution)))
  if not rules_out_the_innocent(solution, eliminations)
      or not settles_the_liars(solution, closing) {
    panic("the search found an argument that isn't sound")
  }

  Key { solution, eliminations, closing }
}

// Whatever the closing argument says of anyone is true in every account that fits the puzzle.
pub proof fn nobody_is_wrongly_accused(key: Key, account: Account) {
  require key.solution.puzzle.allows(account)
  claim every step in key.closing.steps {
    every fact in step.findings() { fact.holds(account) }
  }
}

// The key never says that the culprit can't have done it.
pub proof fn the_culprit_is_never_cleared(key: Key) {
  claim every argument in key.eliminations { argument.suspect != key.solution.culprit }
}
