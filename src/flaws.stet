// Finds a puzzle's flaws, which a run warns of and a filled draft mustn't add: a confession, a
// statement that can never be true, and two statements that mean the same.
import ./puzzle { Account, Puzzle, Suspect, accounts_where }

// Each statement could be true without its speaker being the culprit. That rules out both a
// confession and a statement that can never be true.
pub spec fn each_allows_innocence(puzzle: Puzzle) -> Bool {
  every speaker, statement in puzzle.statements {
    any account: Account {
      puzzle.covers(account) and statement.holds(account) and account.culprit != speaker
    }
  }
}

// Of any two statements, one could be true while the other is false.
pub spec fn nobody_echoes_another(puzzle: Puzzle) -> Bool {
  every later in 0..puzzle.statements.size {
    every earlier in 0..later {
      any account: Account {
        puzzle.covers(account)
          and puzzle.statements[earlier].holds(account) != puzzle.statements[later].holds(account)
      }
    }
  }
}

// An echo is two statements that mean the same, whatever their words.
pub type Flaw = confession(Suspect) | never_true(Suspect) | echo(Suspect, Suspect)

pub fn Flaw.speakers(self) -> List<Suspect> {
  match self {
    :confession(speaker) | :never_true(speaker) => [speaker]
    :echo(earlier, later) => [earlier, later]
  }
}

// Lists who confesses or says what can never be true, and then who echoes another.
pub fn flaws(puzzle: Puzzle) -> List<Flaw> {
  claim result.is_empty() == (each_allows_innocence(puzzle) and nobody_echoes_another(puzzle))
  claim every flaw: Flaw { result.has(flaw) == has_flaw(puzzle, flaw) }

  var found = List<Flaw>()
  for speaker in 0..puzzle.size() {
    invariant every flaw: Flaw {
      found.has(flaw)
        == (has_flaw(puzzle, flaw)
          and flaw is :confession(who) | :never_true(who)
          and who < speaker)
    }

    if own_flaw(puzzle, speaker) is some(flaw) { found.push(flaw) }
  }

  for earlier in 0..puzzle.size() {
    for later in earlier + 1..puzzle.size() {
      invariant has_flaws_before(puzzle, found, earlier, later)

      if is_echo(puzzle, earlier, later) { found.push(:echo(earlier, later)) }
    }
  }

  proof only_flaws_break_the_rules(puzzle, found)
  found
}

pub spec fn has_flaw(puzzle: Puzzle, flaw: Flaw) -> Bool {
  said = puzzle.statements
  match flaw {
    :confession(speaker) => speaker < said.size
      and (any account: Account { puzzle.covers(account) and said[speaker].holds(account) })
      and every account: Account {
        if puzzle.covers(account) and said[speaker].holds(account) { account.culprit == speaker }
      }
    :never_true(speaker) => speaker < said.size and every account: Account {
      if puzzle.covers(account) { not said[speaker].holds(account) }
    }
    :echo(earlier, later) => earlier < later < said.size and every account: Account {
      if puzzle.covers(account) { said[earlier].holds(account) == said[later].holds(account) }
    }
  }
}

// `found` has every flaw of a single statement, and the echoes that come before this pair.
spec fn has_flaws_before(puzzle: Puzzle, found: [Flaw], earlier: Int, later: Int) -> Bool {
  every flaw: Flaw {
    found.has(flaw)
      == (has_flaw(puzzle, flaw)
        and if flaw is :echo(one, other) { one < earlier or (one == earlier and other < later) })
  }
}

proof fn only_flaws_break_the_rules(puzzle: Puzzle, found: [Flaw]) {
  require every flaw: Flaw { found.has(flaw) == has_flaw(puzzle, flaw) }
  claim found.is_empty() == (each_allows_innocence(puzzle) and nobody_echoes_another(puzzle))

  prove each_allows_innocence(puzzle) == every speaker: Suspect {
    not has_flaw(puzzle, :confession(speaker)) and not has_flaw(puzzle, :never_true(speaker))
  }

  prove nobody_echoes_another(puzzle) == every earlier: Suspect {
    every later: Suspect { not has_flaw(puzzle, :echo(earlier, later)) }
  }

  prove if not found.is_empty() { has_flaw(puzzle, found[0]) }
}

// Finds what's wrong with a statement by itself, whatever the others say.
fn own_flaw(puzzle: Puzzle, speaker: Suspect) -> Flaw? {
  require speaker < puzzle.statements.size
  claim (result == some(Flaw.confession(speaker))) == has_flaw(puzzle, :confession(speaker))
  claim (result == some(Flaw.never_true(speaker))) == has_flaw(puzzle, :never_true(speaker))

  said = puzzle.statements[speaker]
  accounts = accounts_where(account => puzzle.covers(account))
  if accounts.any(account => account.culprit != speaker and said.holds(account)) { return none }
  if accounts.any(account => said.holds(account)) { return :confession(speaker) }

  :never_true(speaker)
}

fn is_echo(puzzle: Puzzle, earlier: Suspect, later: Suspect) -> Bool {
  require earlier < later < puzzle.statements.size
  claim result == has_flaw(puzzle, :echo(earlier, later))

  said = puzzle.statements
  accounts_where(account => puzzle.covers(account))
    .all(account => said[earlier].holds(account) == said[later].holds(account))
}
