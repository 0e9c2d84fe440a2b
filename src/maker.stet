// Makes a puzzle by drawing statements at random until they have one answer and a good key.
import random { Rng }
import ./key { Key, explain }
import ./puzzle {
  Account, Connective, Fact, LiarCount, Puzzle, Quality, Statement, Suspect, SuspectCount,
  accounts_where,
}
import ./solver { solve }
import ./story { pick }

pub fn make_key(edit rng: Rng, suspect_count: SuspectCount, liar_count: LiarCount) -> Key {
  require liar_count < suspect_count
  claim result.solution.puzzle.statements.size == suspect_count
  claim result.solution.puzzle.liar_count == liar_count

  // The forms are dealt just once, or the ones that are easier to fit would turn up more often.
  forms = deal_forms(edit rng, suspect_count)
  fill_forms(edit rng, forms, liar_count)
}

// Every hand that `deal_forms` deals can be filled, which usually takes a millisecond or so.
fn fill_forms(edit rng: Rng, forms: [Form], liar_count: LiarCount) -> Key {
  claim result.solution.puzzle.statements.size == forms.size
  claim result.solution.puzzle.liar_count == liar_count

  loop {
    var statements = List<Statement>()
    for speaker, form in forms {
      statements.push(draw_statement(edit rng, form, speaker, forms.size))
    }

    puzzle = Puzzle { statements, liar_count }
    if not is_lively(puzzle) { continue }
    solution = solve(puzzle) else continue
    key = explain(solution) else continue
    if is_worth_printing(key) { return key }
  }
}

// The shape of a statement, before its facts are chosen.
type Form = plain | joined(Connective)

// A puzzle has a plain statement, and as many of "and", "or" and "if" as it has room for.
fn deal_forms(edit rng: Rng, count: SuspectCount) -> List<Form> {
  (first_or, second_or) = if rng.chance(0.5) {
    (Connective.one_or_both, Connective.one_not_both)
  } else {
    (Connective.one_not_both, Connective.one_or_both)
  }

  var basics: List<Form> = [:joined(:both), :joined(first_or), :joined(:if_then)]
  var extras: List<Form> = [:plain, :joined(second_or), :joined(:both), :joined(:if_then)]
  rng.shuffle(edit basics)
  rng.shuffle(edit extras)

  var forms: List<Form> = [:plain]
  forms.append(basics + extras)
  forms.truncate(count)
  rng.shuffle(edit forms)
  forms
}

pub fn draw_any_statement(edit rng: Rng, speaker: Suspect, count: SuspectCount) -> Statement {
  form = pick(edit rng, Connective.all.map(connective => Form.joined(connective)) + [:plain])
  draw_statement(edit rng, form, speaker, count)
}

fn draw_statement(edit rng: Rng, form: Form, speaker: Suspect, count: SuspectCount) -> Statement {
  loop {
    statement: Statement = match form {
      :plain => :plain(draw_fact(edit rng, count))
      :joined(connective) =>
        :joined(draw_fact(edit rng, count), connective, draw_fact(edit rng, count))
    }

    if sounds_natural(statement, speaker) { return statement }
  }
}

fn draw_fact(edit rng: Rng, count: SuspectCount) -> Fact {
  Fact { about: rng.below(count), quality: Quality.all[rng.below(Quality.all.size)] }
}

fn sounds_natural(statement: Statement, speaker: Suspect) -> Bool {
  // Nobody confesses, and a remark on one's own honesty is empty or a paradox.
  if statement.parts().any(fact => fact.about == speaker and fact.quality != :innocent) {
    return false
  }

  :joined(first, connective, second) = statement else return true
  first.about != second.about and go_together(first.quality, connective, second.quality)
}

// With only one culprit, most ways to join two remarks about guilt are empty or silly.
table go_together(first: Quality, connective: Connective, second: Quality) -> Bool {
  :lying or :truthful | _             | _                   => true
  _                   | _             | :lying or :truthful => true
  :innocent           | :both         | :innocent           => true
  :guilty             | :one_not_both | :guilty             => true
  :innocent           | :if_then      | :guilty             => true
  _                   | _             | _                   => false
}

// The suspects talk about both the crime and each other, everyone is mentioned, and no remark is
// made more than twice.
fn is_lively(puzzle: Puzzle) -> Bool {
  remarks = puzzle.statements.flat_map(statement => statement.parts())
  remarks.count(fact => fact.quality.is_about_honesty) >= puzzle.size() / 2
    and remarks.count(fact => not fact.quality.is_about_honesty) >= puzzle.size() - 1
    and puzzle.suspects().all(suspect => remarks.any(fact => fact.about == suspect))
    and remarks.all(fact => remarks.count(other => other == fact) <= 2)
    and not has_repeats(puzzle.statements)
}

fn has_repeats(statements: [Statement]) -> Bool { Set.of(statements).size < statements.size }

// Each statement could be true without its speaker being the culprit. That rules out both a
// confession and a statement that can never be true.
pub spec fn each_allows_innocence(puzzle: Puzzle) -> Bool {
  every speaker, statement in puzzle.statements {
    any account: Account {
      puzzle.covers(account) and statement.holds(account) and account.culprit != speaker
    }
  }
}

// Of any two statements, one could be true while the other is false.
pub spec fn nobody_repeats_another(puzzle: Puzzle) -> Bool {
  every later in 0..puzzle.statements.size {
    every earlier in 0..later {
      any account: Account {
        puzzle.covers(account)
          and puzzle.statements[earlier].holds(account) != puzzle.statements[later].holds(account)
      }
    }
  }
}

pub type Flaw = confession(Suspect) | never_true(Suspect) | echo(Suspect, Suspect)

pub fn Flaw.speakers(self) -> List<Suspect> {
  match self {
    :confession(speaker) | :never_true(speaker) => [speaker]
    :echo(earlier, later) => [earlier, later]
  }
}

// Lists who confesses or says what can never be true, and then who repeats another, in any words.
// The maker only looks at the words, and can't be made stricter without changing what some printed
// case numbers make.
pub fn flaws(puzzle: Puzzle) -> List<Flaw> {
  claim result.is_empty() == (each_allows_innocence(puzzle) and nobody_repeats_another(puzzle))
  claim every flaw: Flaw { result.has(flaw) == has_flaw(puzzle, flaw) }

  var found = List<Flaw>()
  for speaker in 0..puzzle.size() {
    invariant every flaw: Flaw {
      found.has(flaw)
        == (has_flaw(puzzle, flaw)
          and flaw is :confession(who) | :never_true(who)
          and who < speaker)
    }

    if own_flaw(puzzle, speaker) is some(flaw) { found.push(flaw) }
  }

  for earlier in 0..puzzle.size() {
    for later in earlier + 1..puzzle.size() {
      invariant has_flaws_before(puzzle, found, earlier, later)

      if say_the_same(puzzle, earlier, later) { found.push(:echo(earlier, later)) }
    }
  }

  proof only_flaws_break_the_rules(puzzle, found)
  found
}

pub spec fn has_flaw(puzzle: Puzzle, flaw: Flaw) -> Bool {
  said = puzzle.statements
  match flaw {
    :confession(speaker) => speaker < said.size
      and (any account: Account { puzzle.covers(account) and said[speaker].holds(account) })
      and every account: Account {
        if puzzle.covers(account) and said[speaker].holds(account) { account.culprit == speaker }
      }
    :never_true(speaker) => speaker < said.size and every account: Account {
      if puzzle.covers(account) { not said[speaker].holds(account) }
    }
    :echo(earlier, later) => earlier < later < said.size and every account: Account {
      if puzzle.covers(account) { said[earlier].holds(account) == said[later].holds(account) }
    }
  }
}

// `found` has every flaw of a single statement, and the echoes that come before this pair.
spec fn has_flaws_before(puzzle: Puzzle, found: [Flaw], earlier: Int, later: Int) -> Bool {
  every flaw: Flaw {
    found.has(flaw)
      == (has_flaw(puzzle, flaw)
        and if flaw is :echo(one, other) { one < earlier or (one == earlier and other < later) })
  }
}

proof fn only_flaws_break_the_rules(puzzle: Puzzle, found: [Flaw]) {
  require every flaw: Flaw { found.has(flaw) == has_flaw(puzzle, flaw) }
  claim found.is_empty() == (each_allows_innocence(puzzle) and nobody_repeats_another(puzzle))

  prove each_allows_innocence(puzzle) == every speaker: Suspect {
    not has_flaw(puzzle, :confession(speaker)) and not has_flaw(puzzle, :never_true(speaker))
  }

  prove nobody_repeats_another(puzzle) == every earlier: Suspect {
    every later: Suspect { not has_flaw(puzzle, :echo(earlier, later)) }
  }

  prove if not found.is_empty() { has_flaw(puzzle, found[0]) }
}

// Finds what's wrong with a statement by itself, whatever the others say.
fn own_flaw(puzzle: Puzzle, speaker: Suspect) -> Flaw? {
  require speaker < puzzle.statements.size
  claim (result == some(Flaw.confession(speaker))) == has_flaw(puzzle, :confession(speaker))
  claim (result == some(Flaw.never_true(speaker))) == has_flaw(puzzle, :never_true(speaker))

  said = puzzle.statements[speaker]
  accounts = accounts_where(account => puzzle.covers(account))
  if accounts.any(account => account.culprit != speaker and said.holds(account)) { return none }
  if accounts.any(account => said.holds(account)) { return :confession(speaker) }

  :never_true(speaker)
}

fn say_the_same(puzzle: Puzzle, earlier: Suspect, later: Suspect) -> Bool {
  require earlier < later < puzzle.statements.size
  claim result == has_flaw(puzzle, :echo(earlier, later))

  said = puzzle.statements
  accounts_where(account => puzzle.covers(account))
    .all(account => said[earlier].holds(account) == said[later].holds(account))
}

// The title's question has an answer, and the eliminations use every clue.
fn is_worth_printing(key: Key) -> Bool {
  used = key.eliminations.flat_map(argument => argument.steps.map(step => step.clue))
  not key.solution.suspects_found(:lying).is_empty()
    and key.puzzle().clues().all(clue => used.has(clue))
}
