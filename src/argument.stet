// An argument supposes that one suspect is guilty, and reasons from there in steps that each use a
// single clue. This module decides whether an argument is sound, however it was found.
import ./puzzle { Account, Clue, Fact, Puzzle, Suspect, accounts_where }

pub type Outcome = finds(List<Fact>) | contradiction

pub fn Outcome.holds(self, account: Account) -> Bool {
  match self {
    :finds(facts) => facts.all(fact => fact.holds(account))
    :contradiction => false
  }
}

// Says that `clue` and the facts in `given` are enough for `outcome`.
pub data Step { clue: Clue, given: List<Fact>, outcome: Outcome }

pub fn Step.findings(self) -> List<Fact> {
  match @outcome {
    :finds(facts) => facts
    :contradiction => []
  }
}

fn Step.is_refuted_by(self, puzzle: Puzzle, account: Account) -> Bool {
  puzzle.covers(account)
    and puzzle.agrees(@clue, account)
    and @given.all(fact => fact.holds(account))
    and not @outcome.holds(account)
}

// The other clues are left out on purpose. With them, anything would follow from a wrong culprit.
fn Step.follows(self, puzzle: Puzzle) -> Bool {
  claim every account: Account {
    if result and puzzle.allows(account) and @given.all(fact => fact.holds(account)) {
      @outcome.holds(account)
    }
  }

  if @clue is :statement(speaker) and speaker >= puzzle.size() { return false }
  accounts_where(account => @is_refuted_by(puzzle, account)).is_empty()
}

pub data Argument { suspect: Suspect, steps: List<Step> }

pub fn Argument.ends_in_contradiction(self) -> Bool {
  @steps.last() is some(step) and step.outcome is :contradiction
}

// Reports whether the reader knows `fact` after the first `done` steps.
fn Argument.has_shown(self, fact: Fact, done: Size) -> Bool {
  require done <= @steps.size
  claim every account: Account {
    if result and @is_right_so_far(account, done) { fact.holds(account) }
  }

  match fact.quality {
    :guilty => fact.about == @suspect
    :innocent => fact.about != @suspect
    :lying | :truthful => any at in 0..done { @steps[at].findings().has(fact) }
  }
}

fn Argument.is_step_sound(self, puzzle: Puzzle, at: Size) -> Bool {
  require at < @steps.size
  claim every account: Account {
    if result and puzzle.allows(account) and @is_right_so_far(account, at) {
      @steps[at].outcome.holds(account)
    }
  }

  step = @steps[at]
  step.given.all(fact => @has_shown(fact, at)) and step.follows(puzzle)
}

spec fn Argument.is_right_so_far(self, account: Account, done: Int) -> Bool {
  account.culprit == @suspect and every at, step in @steps {
    if at < done { step.outcome.holds(account) }
  }
}

pub fn Argument.is_sound(self, puzzle: Puzzle) -> Bool {
  // If the suspect is guilty, then every step is right.
  claim if result {
    every account: Account {
      if puzzle.allows(account) and account.culprit == @suspect {
        every step in @steps { step.outcome.holds(account) }
      }
    }
  }

  for at in 0..@steps.size {
    // Each step rests only on earlier ones, which is why an argument can't be circular.
    invariant every account: Account {
      if puzzle.allows(account) and account.culprit == @suspect { @is_right_so_far(account, at) }
    }

    if not @is_step_sound(puzzle, at) { return false }
  }

  true
}
