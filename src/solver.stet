// Solves a puzzle by trying every combination of a culprit and a set of liars.
import ./puzzle { Account, Puzzle, Suspect, accounts_where }

// What the clues force about a suspect's honesty.
pub type Verdict = lying | truthful | unsettled

// A puzzle that has exactly one answer.
pub type Solution {
  pub readonly puzzle: Puzzle,
  pub readonly culprit: Suspect,
  accounts: List<Account>,
}
  // The culprit can be guilty, and nobody else can.
  claim any account: Account { @puzzle.allows(account) }
  claim every account: Account {
    if @puzzle.allows(account) { account.culprit == @culprit }
  }

  claim every account: Account { @accounts.has(account) == @puzzle.allows(account) }

// Returns none if the clues contradict each other, or if they leave two possible culprits.
pub fn solve(puzzle: Puzzle) -> Solution? {
  claim if result is some(solution) { solution.puzzle == puzzle }
  claim if result is none {
    (every account: Account { not puzzle.allows(account) }) or any one: Account {
      any other: Account {
        puzzle.allows(one) and puzzle.allows(other) and one.culprit != other.culprit
      }
    }
  }

  accounts = accounts_where(account => puzzle.allows(account))
  culprit = (try accounts.first()).culprit
  if accounts.any(account => account.culprit != culprit) { return none }

  Solution { puzzle, culprit, accounts }
}

pub fn Solution.verdict(self, suspect: Suspect) -> Verdict {
  // A suspect is called a liar if that's forced, and only then. The same goes for truthful.
  claim (result == :lying) == every account: Account {
    if @puzzle.allows(account) { account.is_liar(suspect) }
  }

  claim (result == :truthful) == every account: Account {
    if @puzzle.allows(account) { not account.is_liar(suspect) }
  }

  if @accounts.all(account => account.is_liar(suspect)) { return :lying }
  if @accounts.any(account => account.is_liar(suspect)) { :unsettled } else { :truthful }
}

// Lists the suspects who have this verdict.
pub fn Solution.suspects_found(self, verdict: Verdict) -> List<Suspect> {
  claim every suspect: Suspect {
    result.has(suspect) == (suspect < @puzzle.size() and @verdict(suspect) == verdict)
  }

  @puzzle.suspects().filter(suspect => @verdict(suspect) == verdict)
}

// Returns how many of the liars are among the suspects whose honesty isn't settled.
pub fn Solution.unsettled_liar_count(self) -> Int {
  claim every account: Account {
    if @puzzle.allows(account) {
      result == @suspects_found(:unsettled).count(suspect => account.is_liar(suspect))
    }
  } by {
    liars_are_forced_or_unsettled(self, @puzzle.suspects(), account)
    the_lineup_has_every_liar(@puzzle, account)
  }

  @puzzle.liar_count - @suspects_found(:lying).size
}

proof fn the_lineup_has_every_liar(puzzle: Puzzle, account: Account) {
  require puzzle.allows(account)
  claim puzzle.suspects().count(suspect => account.is_liar(suspect)) == puzzle.liar_count
}

proof fn liars_are_forced_or_unsettled(solution: Solution, suspects: [Suspect], account: Account) {
  require solution.puzzle.allows(account)
  claim suspects.count(suspect => account.is_liar(suspect))
    == suspects.filter(suspect => solution.verdict(suspect) == :lying).size
      + suspects
        .filter(suspect => solution.verdict(suspect) == :unsettled)
        .count(suspect => account.is_liar(suspect))

  if not suspects.is_empty() {
    liars_are_forced_or_unsettled(solution, suspects[..suspects.size - 1], account)
  }
}
