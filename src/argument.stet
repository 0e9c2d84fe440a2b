// An argument supposes that one suspect is guilty, and reasons from there in steps that each use a
// single clue. This module decides whether an argument is sound, however it was found.
import ./puzzle { Account, Clue, Fact, Puzzle, Suspect, accounts_where }

pub type Outcome = finds(List<Fact>) | contradiction

pub fn Outcome.holds(self, account: Account) -> Bool {
  match self {
    :finds(facts) => facts.all(fact => fact.holds(account))
    :contradiction => false
  }
}

// Says that `clue` and the facts in `given` are enough for `outcome`.
pub data Step { clue: Clue, given: List<Fact>, outcome: Outcome }

pub fn Step.findings(self) -> List<Fact> {
  match @outcome {
    :finds(facts) => facts
    :contradiction => []
  }
}

fn Step.is_refuted_by(self, puzzle: Puzzle, account: Account) -> Bool {
  puzzle.covers(account)
    and puzzle.agrees(@clue, account)
    and @given.all(fact => fact.holds(account))
    and not @outcome.holds(account)
}

// The step's one clue and its premises leave no way for its outcome to be false. The other clues
// are left out on purpose. With them, anything would follow from a wrong culprit.
pub spec fn Step.is_valid(self, puzzle: Puzzle) -> Bool {
  (if @clue is :statement(speaker) { speaker < puzzle.size() } else { true })
    and every account: Account {
      if puzzle.covers(account)
          and puzzle.agrees(@clue, account)
          and every fact in @given { fact.holds(account) } {
        @outcome.holds(account)
      }
    }
}

fn Step.follows(self, puzzle: Puzzle) -> Bool {
  claim result == @is_valid(puzzle)
  claim every account: Account {
    if result and puzzle.allows(account) and @given.all(fact => fact.holds(account)) {
      @outcome.holds(account)
    }
  }

  if @clue is :statement(speaker) and speaker >= puzzle.size() { return false }
  accounts_where(account => @is_refuted_by(puzzle, account)).is_empty()
}

pub data Argument { suspect: Suspect, steps: List<Step> }

pub fn Argument.ends_in_contradiction(self) -> Bool {
  @steps.last() is some(step) and step.outcome is :contradiction
}

// The reader knows who is supposed guilty, and whatever the first `done` steps found about honesty.
pub spec fn Argument.is_known(self, fact: Fact, done: Int) -> Bool {
  if fact.quality.is_about_honesty {
    any at, step in @steps {
      at < done and step.outcome is :finds(facts) and facts.has(fact)
    }
  } else {
    fact.holds(Account { culprit: @suspect, liars: 0 })
  }
}

// Each step starts from what the reader knows by then, and follows from its one clue.
pub spec fn Argument.can_be_followed(self, puzzle: Puzzle) -> Bool {
  every at, step in @steps {
    step.is_valid(puzzle) and every fact in step.given { @is_known(fact, at) }
  }
}

// Reports whether the reader knows `fact` after the first `done` steps.
fn Argument.has_shown(self, fact: Fact, done: Size) -> Bool {
  require done <= @steps.size
  claim result == @is_known(fact, done)
  claim every account: Account {
    if result and @is_right_so_far(account, done) { fact.holds(account) }
  }

  match fact.quality {
    :guilty => fact.about == @suspect
    :innocent => fact.about != @suspect
    :lying | :truthful => any at in 0..done { @steps[at].findings().has(fact) }
  }
}

fn Argument.is_step_sound(self, puzzle: Puzzle, at: Size) -> Bool {
  require at < @steps.size
  claim result
    == (@steps[at].is_valid(puzzle) and every fact in @steps[at].given { @is_known(fact, at) })
  claim every account: Account {
    if result and puzzle.allows(account) and @is_right_so_far(account, at) {
      @steps[at].outcome.holds(account)
    }
  }

  step = @steps[at]
  step.given.all(fact => @has_shown(fact, at)) and step.follows(puzzle)
}

spec fn Argument.is_right_so_far(self, account: Account, done: Int) -> Bool {
  account.culprit == @suspect and every at, step in @steps {
    if at < done { step.outcome.holds(account) }
  }
}

pub fn Argument.is_sound(self, puzzle: Puzzle) -> Bool {
  claim result == @can_be_followed(puzzle)

  // If the suspect is guilty, then every step is right. That says nothing of an innocent suspect.
  claim if result {
    every account: Account {
      if puzzle.allows(account) and account.culprit == @suspect {
        every step in @steps { step.outcome.holds(account) }
      }
    }
  }

  for at in 0..@steps.size {
    // Each step rests only on earlier ones, which is why an argument can't be circular.
    invariant every account: Account {
      if puzzle.allows(account) and account.culprit == @suspect { @is_right_so_far(account, at) }
    }

    if not @is_step_sound(puzzle, at) { return false }
  }

  true
}
