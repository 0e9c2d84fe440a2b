// Searches for the shortest argument that a reader could follow without making a second guess.
import ./argument { Argument, Step }
import ./puzzle { Clue, Connective, Fact, Puzzle, Statement, Suspect, honesty_fact, max_suspects }

// What a reader knows partway through an argument.
type Knowledge { culprit: Suspect, is_lying: [Bool?; max_suspects] = [none; max_suspects] }

fn Knowledge.truth_of(self, fact: Fact) -> Bool? {
  match fact.quality {
    :guilty => fact.about == @culprit
    :innocent => fact.about != @culprit
    :lying => @is_lying[fact.about]
    :truthful => not (try @is_lying[fact.about])
  }
}

fn Knowledge.after(self, step: Step) -> Knowledge {
  var next = self
  for fact in step.findings() { next.is_lying[fact.about] = fact.quality is :lying }
  next
}

fn as_known(fact: Fact, is_true: Bool) -> Fact {
  if is_true { fact } else { fact.opposite() }
}

// Whether a statement is true, and the fewest facts that show it.
type Judgment { is_true: Bool, given: List<Fact> }

fn Knowledge.judge(self, statement: Statement) -> Judgment? {
  match statement {
    :plain(fact) =>
      @truth_of(fact).map(is_true => Judgment { is_true, given: [as_known(fact, is_true)] })
    :joined(first, connective, second) => @judge_joined(first, connective, second)
  }
}

fn Knowledge.judge_joined(self, first: Fact, connective: Connective, second: Fact) -> Judgment? {
  if @truth_of(first) is some(a) and connective.is_true(a, true) == connective.is_true(a, false) {
    return Judgment { is_true: connective.is_true(a, true), given: [as_known(first, a)] }
  }

  b = try @truth_of(second)
  if connective.is_true(true, b) == connective.is_true(false, b) {
    return Judgment { is_true: connective.is_true(true, b), given: [as_known(second, b)] }
  }

  a = try @truth_of(first)
  Judgment { is_true: connective.is_true(a, b), given: [as_known(first, a), as_known(second, b)] }
}

// Reasons from a statement's parts to its speaker, who may already be known as the opposite.
fn Knowledge.judge_speaker(self, speaker: Suspect, statement: Statement) -> Step? {
  judgment = try @judge(statement)
  finding = honesty_fact(speaker, not judgment.is_true)
  clue = Clue.statement(speaker)
  match @truth_of(finding) {
    none => Step { clue, given: judgment.given, outcome: :finds([finding]) }
    some(false) => Step {
      clue,
      given: judgment.given + [finding.opposite()],
      outcome: :contradiction,
    }
    some(true) => none
  }
}

// Compares the known liars, or the known truth-tellers, with how many the rule allows.
fn Knowledge.count(self, puzzle: Puzzle, is_lying: Bool) -> Step? {
  allowed = if is_lying { puzzle.liar_count } else { puzzle.size() - puzzle.liar_count }
  facts = puzzle.suspects().map(suspect => honesty_fact(suspect, is_lying))
  given = facts.filter(fact => @truth_of(fact) == true)
  if given.size > allowed {
    return Step { clue: :liar_count, given, outcome: :contradiction }
  }

  the_rest = facts.filter(fact => @truth_of(fact) is none).map(fact => fact.opposite())
  if given.size < allowed or the_rest.is_empty() { return none }

  Step { clue: :liar_count, given, outcome: :finds(the_rest) }
}

// The steps that are easier to follow come first, since the search prefers them in a tie.
// None needs to lead from a speaker to what they said. A speaker's honesty is known either from
// their statement, which then has nothing to add, or from the count, which settles everyone.
fn Knowledge.next_steps(self, puzzle: Puzzle) -> List<Step> {
  speakers = puzzle.suspects()
  speakers.filter_map(speaker => @judge_speaker(speaker, puzzle.statements[speaker]))
    + [true, false].filter_map(is_lying => @count(puzzle, is_lying))
}

pub type Goal = contradiction | facts(List<Fact>)

// Searches breadth first, so no argument from these kinds of step reaches the goal sooner.
pub fn shortest_argument(puzzle: Puzzle, suspect: Suspect, goal: Goal) -> Argument? {
  start = Knowledge { culprit: suspect }
  var queue = Deque<(Knowledge, List<Step>)>(), seen = Set.of([start])
  queue.push_back((start, []))
  while queue.pop_front() is some((knowledge, steps)) {
    if goal is :facts(facts) and facts.all(fact => knowledge.truth_of(fact) == true) {
      return Argument { suspect, steps }
    }

    for step in knowledge.next_steps(puzzle) {
      if step.outcome is :contradiction and goal is :contradiction {
        return Argument { suspect, steps: steps + [step] }
      }

      next = knowledge.after(step)
      if seen.has(next) { continue }
      seen.add(next)
      queue.push_back((next, steps + [step]))
    }
  }

  none
}
