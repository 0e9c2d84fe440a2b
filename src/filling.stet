// Writes the statements that a draft leaves to the program.
import random { Rng }
import ./draft { Draft }
import ./flaws { Flaw, flaws, has_flaw }
import ./key { Key }
import ./maker { draw_any_statement, make_key }
import ./puzzle { Puzzle, Statement }
import ./soundness { sound_key }

pub data NoFilling {}

// The search is limited by counts and not by the clock, so that a seed does the same anywhere.
// Looking for a key takes about a hundred times as long as drawing a filling and solving it.
const max_draws = 100_000
const max_keys_sought = 2000

pub fn draft_key(edit rng: Rng, draft: Draft, draws: Int = max_draws) -> Key {
  claim if succeeds { keeps_what_was_written(result.solution.puzzle, draft) }
  claim if succeeds { has_only_written_flaws(result.solution.puzzle, draft) }

  if draft.statements.all(statement => statement is none) { return new_key(edit rng, draft) }
  if not draft.statements.has(none) { return sound_key(draw_filling(edit rng, draft)) }

  var tried = Set<List<Statement>>(), keys_sought = 0
  for _ in 0..draws {
    if keys_sought == max_keys_sought { break }

    puzzle = draw_filling(edit rng, draft)
    if tried.has(puzzle.statements) { continue }
    tried.add(puzzle.statements)

    key = sound_key(puzzle) catch reason {
      if reason is :second_guess { keys_sought += 1 }
      continue
    }

    keys_sought += 1
    if adds_no_flaw(puzzle, draft) { return key }
  }

  fail NoFilling {}
}

pub spec fn keeps_what_was_written(puzzle: Puzzle, draft: Draft) -> Bool {
  puzzle.liar_count == draft.liar_count
    and puzzle.statements.size == draft.statements.size
    and every speaker, written in draft.statements {
      if written is some(statement) { puzzle.statements[speaker] == statement }
    }
}

spec fn has_only_written_flaws(puzzle: Puzzle, draft: Draft) -> Bool {
  every flaw: Flaw {
    every speaker, written in draft.statements {
      if written is none and has_flaw(puzzle, flaw) {
        match flaw {
          :confession(who) | :never_true(who) => who != speaker
          :echo(earlier, later) => earlier != speaker and later != speaker
        }
      }
    }
  }
}

// This never gives up, since few of the maker's puzzles have a flaw.
fn new_key(edit rng: Rng, draft: Draft) -> Key {
  loop {
    key = make_key(edit rng, draft.statements.size, draft.liar_count)
    if adds_no_flaw(key.puzzle(), draft) { return key }
  }
}

fn draw_filling(edit rng: Rng, draft: Draft) -> Puzzle {
  claim keeps_what_was_written(result, draft)

  var statements = List<Statement>()
  for speaker, written in draft.statements {
    statements.push(written else draw_any_statement(edit rng, speaker, draft.statements.size))
  }

  Puzzle { statements, liar_count: draft.liar_count }
}

fn adds_no_flaw(puzzle: Puzzle, draft: Draft) -> Bool {
  claim if result { has_only_written_flaws(puzzle, draft) }

  flaws(puzzle).all(flaw => flaw.speakers().all(speaker => draft.statements[speaker] is not none))
}
