// Makes a puzzle by drawing statements at random until they have one answer and a good key.
// It judges statements by their words and not their meaning, so a few of its puzzles have flaws. It
// can't be made stricter without changing what some printed case numbers make.
import random { Rng }
import ./key { Key, explain }
import ./puzzle { Connective, Fact, LiarCount, Puzzle, Quality, Statement, Suspect, SuspectCount }
import ./solver { solve }
import ./story { pick }

pub fn make_key(edit rng: Rng, suspect_count: SuspectCount, liar_count: LiarCount) -> Key {
  require liar_count < suspect_count
  claim result.solution.puzzle.statements.size == suspect_count
  claim result.solution.puzzle.liar_count == liar_count

  // The forms are dealt just once, or the ones that are easier to fit would turn up more often.
  forms = deal_forms(edit rng, suspect_count)
  fill_forms(edit rng, forms, liar_count)
}

// Every hand that `deal_forms` deals can be filled, which usually takes a millisecond or so.
fn fill_forms(edit rng: Rng, forms: [Form], liar_count: LiarCount) -> Key {
  claim result.solution.puzzle.statements.size == forms.size
  claim result.solution.puzzle.liar_count == liar_count

  loop {
    var statements = List<Statement>()
    for speaker, form in forms {
      statements.push(draw_statement(edit rng, form, speaker, forms.size))
    }

    puzzle = Puzzle { statements, liar_count }
    if not is_lively(puzzle) { continue }
    solution = solve(puzzle) else continue
    key = explain(solution) else continue
    if is_worth_printing(key) { return key }
  }
}

// The shape of a statement, before its facts are chosen.
type Form = plain | joined(Connective)

// A puzzle has a plain statement, and as many of "and", "or" and "if" as it has room for.
fn deal_forms(edit rng: Rng, count: SuspectCount) -> List<Form> {
  (first_or, second_or) = if rng.chance(0.5) {
    (Connective.one_or_both, Connective.one_not_both)
  } else {
    (Connective.one_not_both, Connective.one_or_both)
  }

  var basics: List<Form> = [:joined(:both), :joined(first_or), :joined(:if_then)]
  var extras: List<Form> = [:plain, :joined(second_or), :joined(:both), :joined(:if_then)]
  rng.shuffle(edit basics)
  rng.shuffle(edit extras)

  var forms: List<Form> = [:plain]
  forms.append(basics + extras)
  forms.truncate(count)
  rng.shuffle(edit forms)
  forms
}

pub fn draw_any_statement(edit rng: Rng, speaker: Suspect, count: SuspectCount) -> Statement {
  form = pick(edit rng, Connective.all.map(connective => Form.joined(connective)) + [:plain])
  draw_statement(edit rng, form, speaker, count)
}

fn draw_statement(edit rng: Rng, form: Form, speaker: Suspect, count: SuspectCount) -> Statement {
  loop {
    statement: Statement = match form {
      :plain => :plain(draw_fact(edit rng, count))
      :joined(connective) =>
        :joined(draw_fact(edit rng, count), connective, draw_fact(edit rng, count))
    }

    if sounds_natural(statement, speaker) { return statement }
  }
}

fn draw_fact(edit rng: Rng, count: SuspectCount) -> Fact {
  Fact { about: rng.below(count), quality: Quality.all[rng.below(Quality.all.size)] }
}

fn sounds_natural(statement: Statement, speaker: Suspect) -> Bool {
  // Speakers may only say of themselves that they're innocent, since a remark on one's own honesty
  // is empty or a paradox. They can still confess by clearing everyone else, as in case 32-3-1.
  if statement.parts().any(fact => fact.about == speaker and fact.quality != :innocent) {
    return false
  }

  :joined(first, connective, second) = statement else return true
  first.about != second.about and go_together(first.quality, connective, second.quality)
}

// With only one culprit, most ways to join two remarks about guilt are empty or silly.
table go_together(first: Quality, connective: Connective, second: Quality) -> Bool {
  :lying or :truthful | _             | _                   => true
  _                   | _             | :lying or :truthful => true
  :innocent           | :both         | :innocent           => true
  :guilty             | :one_not_both | :guilty             => true
  :innocent           | :if_then      | :guilty             => true
  _                   | _             | _                   => false
}

// The suspects talk about both the crime and each other, everyone is mentioned, and no remark is
// made more than twice.
fn is_lively(puzzle: Puzzle) -> Bool {
  remarks = puzzle.statements.flat_map(statement => statement.parts())
  remarks.count(fact => fact.quality.is_about_honesty) >= puzzle.size() / 2
    and remarks.count(fact => not fact.quality.is_about_honesty) >= puzzle.size() - 1
    and puzzle.suspects().all(suspect => remarks.any(fact => fact.about == suspect))
    and remarks.all(fact => remarks.count(other => other == fact) <= 2)
    and not has_identical_statements(puzzle.statements)
}

fn has_identical_statements(statements: [Statement]) -> Bool {
  Set.of(statements).size < statements.size
}

// The title's question has an answer, and the eliminations use every clue.
fn is_worth_printing(key: Key) -> Bool {
  used = key.eliminations.flat_map(argument => argument.steps.map(step => step.clue))
  not key.solution.suspects_found(:lying).is_empty()
    and key.puzzle().clues().all(clue => used.has(clue))
}
