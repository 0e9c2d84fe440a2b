// The key rules out each innocent suspect, and then says who must be lying.
import ./argument { Argument }
import ./puzzle { Account, Fact, Puzzle, Suspect, honesty_fact }
import ./search { shortest_argument }
import ./solver { Solution }

pub type Key {
  pub readonly solution: Solution,
  pub readonly eliminations: List<Argument>,
  pub readonly closing: Argument,
}
  claim rules_out_the_innocent(@solution, @eliminations)
  claim settles_the_liars(@solution, @closing)

pub fn Key.puzzle(self) -> read Puzzle { @solution.puzzle }

fn rules_out_the_innocent(solution: Solution, eliminations: [Argument]) -> Bool {
  solution.puzzle.suspects().all(
    suspect => suspect == solution.culprit
      or eliminations.any(argument => argument.suspect == suspect)
  )
    and eliminations.all(
      argument => argument.ends_in_contradiction() and argument.is_sound(solution.puzzle)
    )
}

fn settles_the_liars(solution: Solution, closing: Argument) -> Bool {
  closing.suspect == solution.culprit
    and closing.is_sound(solution.puzzle)
    and forced_facts(solution).all(fact => closing.steps.any(step => step.findings().has(fact)))
}

fn forced_facts(solution: Solution) -> List<Fact> {
  claim every suspect in 0..solution.puzzle.statements.size {
    if solution.verdict(suspect) == :lying { result.has(Fact { about: suspect, quality: :lying }) }
  }

  claim every suspect in 0..solution.puzzle.statements.size {
    if solution.verdict(suspect) == :truthful {
      result.has(Fact { about: suspect, quality: :truthful })
    }
  }

  solution.suspects_found(:lying).map(suspect => honesty_fact(suspect, true))
    + solution.suspects_found(:truthful).map(suspect => honesty_fact(suspect, false))
}

// Returns none if some part of the answer can only be reached by a guess within a guess.
pub fn explain(solution: Solution) -> Key? {
  claim if result is some(key) { key.solution == solution }

  var eliminations = List<Argument>()
  for suspect in solution.puzzle.suspects() {
    if suspect == solution.culprit { continue }
    eliminations.push(try shortest_argument(solution.puzzle, suspect, :contradiction))
  }

  closing = try shortest_argument(solution.puzzle, solution.culprit, :facts(forced_facts(solution)))
  if not rules_out_the_innocent(solution, eliminations)
      or not settles_the_liars(solution, closing) {
    panic("the search found an argument that isn't sound")
  }

  Key { solution, eliminations, closing }
}

// Whatever the closing argument says of anyone is true in every account that fits the puzzle.
pub proof fn nobody_is_wrongly_accused(key: Key, account: Account) {
  require key.solution.puzzle.allows(account)
  claim every step in key.closing.steps {
    every fact in step.findings() { fact.holds(account) }
  }
}

// The key never says that the culprit can't have done it.
pub proof fn the_culprit_is_never_cleared(key: Key) {
  claim every argument in key.eliminations { argument.suspect != key.solution.culprit }
}

// No innocent suspect is left without an argument.
pub proof fn every_innocent_is_ruled_out(key: Key, suspect: Suspect) {
  require suspect < key.solution.puzzle.statements.size, suspect != key.solution.culprit
  claim any argument in key.eliminations { argument.suspect == suspect }
}

// No argument of the key skips a step, or stops short of what it sets out to show.
pub proof fn every_argument_can_be_followed(key: Key) {
  claim every argument in key.eliminations {
    argument.can_be_followed(key.solution.puzzle)
      and argument.steps.last() is some(step)
      and step.outcome is :contradiction
  }

  claim key.closing.suspect == key.solution.culprit
  claim key.closing.can_be_followed(key.solution.puzzle)
}

// The answer calls nobody a liar, or truthful, without a step of the closing argument that shows
// it.
pub proof fn every_verdict_is_argued(key: Key, suspect: Suspect) {
  require suspect < key.solution.puzzle.statements.size
  claim if key.solution.verdict(suspect) == :lying {
    key.closing.is_known(Fact { about: suspect, quality: :lying }, key.closing.steps.size)
  }

  claim if key.solution.verdict(suspect) == :truthful {
    key.closing.is_known(Fact { about: suspect, quality: :truthful }, key.closing.steps.size)
  }
}
