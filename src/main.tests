// These tests run the real main on a simulated machine. Those of seeds are here, after the helpers
// that they all share, and each other feature's are in a file such as main_saving.tests.
import server/scenarios { CommandResult, read_file, run_command, write_file }
import ./puzzle { LiarCount, SuspectCount }
import ./samples { case_number_in }

pub fn with_tool(scene: fn()) { scenarios.run(main, autostart: false, scene) }

pub fn run_draft(draft: Str, arguments: Str) -> CommandResult {
  write_file("draft.txt", draft)
  run_command("--from draft.txt {arguments}")
}

pub fn warning_line(case_number: Str, flaw: Str) -> Text {
  "whodunit: warning: in case {case_number}, {flaw}; try another seed\n"
}

pub const seed_1: [u8] = embed "../test/seed-1.txt"
const case_31_4_2: [u8] = embed "../test/case-31-4-2.txt"
const case_11_3_2: [u8] = embed "../test/case-11-3-2.txt"

test "a seed always makes the same puzzle" with scenarios {
  (arguments, text) = each(
    ("--seed 1", seed_1),
    ("--seed 31", case_31_4_2),
    ("--seed 11 --suspects 3 --liars 2", case_11_3_2),
  )

  with_tool(() => {
    expect run_command("--text {arguments}").stdout.bytes == text
  })
}

test "a seed that's given makes its case, even if that has an echo" with scenarios {
  with_tool(() => {
    text = run_command("--text --seed 182 --suspects 5 --liars 3").stdout
    expect text.contains("Astrid: “Chloe didn’t eat the cake, and Dario is lying.”")
    expect text.contains("Eric: “Dario is lying, and Chloe didn’t eat the cake.”")
  })
}

// In case 31-4-2, the clues don't settle whether Bilal or Delia lies.
test "a key that can't name every liar doesn't promise to, in its text or on its page"
    with scenarios {
  with_tool(() => {
    closing = "That leaves Chen. Now some of the liars can be named."
    expect run_command("--seed 31 --text").stdout.contains("\n{closing}\n")

    expect run_command("--seed 31").exit_code == 0
    key = read_file("case-31-4-2-key.svg") else panic("it wasn't saved")
    expect key.contains(">{closing}<")
  })
}

test "each run makes a new puzzle, and its case number makes it again" with scenarios {
  with_tool(() => {
    first = run_command("--text --suspects 5 --liars 3").stdout
    expect run_command("--text --suspects 5 --liars 3").stdout != first

    case_number = case_number_in(first)
    [seed, suspects, liars] = case_number.split('-').list() else panic("it has three parts")
    expect run_command("--text --seed {seed} --suspects {suspects} --liars {liars}").stdout == first
  })
}

// Returns the case number of a run whose first fresh seed is this one, and whose second is 1.
fn case_made_after(seed: Seed, suspects: SuspectCount, liars: LiarCount) -> Text {
  Random.below.answer_next(seed)
  Random.below.answer_next(1)
  choose_edition(Options {
    suspects,
    liars,
    seed: none,
    from: none,
    out: none,
    text: false,
    answer: false,
  }).case_number
}

// In case 182-5-3, Astrid and Eric both say that Chloe is innocent and Dario is lying.
test "a new puzzle never has two suspects say the same thing in a different order" {
  expect case_made_after(182, 5, 3) == "1-5-3"
}

test "a new puzzle never has two suspects say the same thing in other words" {
  // "If Esme ate the cake, then Celia is telling the truth", and Esme's
  // "If Celia is lying, then I didn't eat the cake"
  expect case_made_after(1743, 5, 2) == "1-5-2"

  // "Carl ate the cake", and the third suspect's "Arlo didn't eat the cake, and I didn't eat it"
  expect case_made_after(91, 3, 2) == "1-3-2"
}

// In case 32-3-1, Barry ate the cake, and says that neither of the other two did.
test "in a new puzzle, nobody confesses by clearing everyone else" {
  expect case_made_after(32, 3, 1) == "1-3-1"
}
