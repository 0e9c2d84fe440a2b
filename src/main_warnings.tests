// The command's warnings, for seeds and then for drafts.
import server/scenarios { CommandResult, read_file, run_command, write_file }
import ./edition { Recipe, Seed, make_edition }
import ./main { run_draft, warning_line, with_tool }
import ./puzzle { LiarCount, SuspectCount }
import ./reader { read_puzzle }
import ./samples { draft_of_three, one_never_true }

const case_32_3_1: [u8] = embed "../test/case-32-3-1.txt"
const case_5_5_2: [u8] = embed "../test/case-5-5-2.txt"

test "a flawed case is printed unchanged, but with a warning" with scenarios {
  (arguments, text, case_number, flaw) = each(
    ("--seed 32 --suspects 3 --liars 1", case_32_3_1, "32-3-1", "Barry confesses"),
    ("--seed 5 --suspects 5", case_5_5_2, "5-5-2", "Dora and Edith say the same thing"),
  )

  with_tool(() => {
    result = run_command("{arguments} --text")
    expect result.exit_code == 0 and result.stdout.bytes == text
    expect result.stderr == warning_line(case_number, flaw)
  })
}

test "a flawed case is saved unchanged, but with a warning" with scenarios {
  edition = make_edition(Recipe { seed: 47, suspect_count: 4, liar_count: 1 })
  with_tool(() => {
    expect run_command("--seed 47 --liars 1 --out week") == CommandResult {
      stdout: "week/case-47-4-1-puzzle.svg\nweek/case-47-4-1-key.svg\n",
      stderr: warning_line("47-4-1", "Astrid and Diego say the same thing"),
    }

    expect read_file("week/case-47-4-1-puzzle.svg") == edition.puzzle_svg()
    expect read_file("week/case-47-4-1-key.svg") == edition.key_svg()
  })
}

// Checks that a run warns of just the flaws that a reader finds in its words, and counts them.
fn check_warnings(seed: Seed, suspects: SuspectCount, liars: LiarCount) -> Int {
  result = run_command("--text --seed {seed} --suspects {suspects} --liars {liars}")
  complaints = read_puzzle(result.stdout).complaints() catch e { panic("can't read {e.words}") }
  expect result.exit_code == 0
  expect result.stderr
    == complaints.map(flaw => warning_line("{seed}-{suspects}-{liars}", flaw)).join("")
  complaints.size
}

test "a year of each size warns of just the flaws that a reader finds" with scenarios {
  suspects = each(3..=6)
  liars = each(1..suspects)
  with_tool(() => for week in 1..=52 { _ = check_warnings(week, suspects, liars) })
}

test "a case with a confession and an echo warns of both" with scenarios {
  seed = each(191, 288, 502, 1190)
  with_tool(() => { expect check_warnings(seed, 3, 2) == 2 })
}

test "a flawed case that can't be saved gives only its error" with scenarios {
  with_tool(() => {
    write_file("case-47-4-1-puzzle.svg/in-the-way", "")
    result = run_command("--seed 47 --liars 1")
    expect result.exit_code == 1 and result.stderr.lines().size == 1
    expect result.stderr.contains("case-47-4-1-puzzle.svg")
  })
}

test "a draft with a confession is saved, with a warning that has no advice" with scenarios {
  draft = draft_of_three("Priya: I ate the cake.\nTom: Priya is lying.\nZoë: Tom ate the cake.")
  with_tool(() => {
    expect run_draft(draft, "--out week") == CommandResult {
      stdout: "week/case-own-ad97ecee-puzzle.svg\nweek/case-own-ad97ecee-key.svg\n",
      stderr: "whodunit: warning: in case own-ad97ecee, Priya confesses\n",
    }

    key = read_file("week/case-own-ad97ecee-key.svg") else panic("it wasn't saved")
    expect key.contains(">Tom ate the cake.<")
  })
}

test "a statement that can never be true has a warning of its own" with scenarios {
  arguments = each("--text", "--out week")
  with_tool(() => {
    result = run_draft(draft_of_three(one_never_true), arguments)
    expect result.exit_code == 0
    expect result.stderr
      == "whodunit: warning: in case own-49dfd779, Priya’s statement can never be true\n"
  })
}

test "a draft with every kind of flaw warns of each, in order" with scenarios {
  draft = """
    The cake was gone by noon.
    Exactly one suspect ate the cake. Exactly three of the four are lying.
    Priya: Tom ate the cake, and Zoë ate it.
    Tom: I ate the cake.
    Zoë: Tom ate it.
    Al: Priya ate it.
    """

  with_tool(() => {
    expect run_draft(draft, "--answer") == CommandResult {
      stdout: "Case own-bb2297d6: Priya ate the cake. The three liars were Priya, Tom and Zoë.\n",
      stderr: "whodunit: warning: in case own-bb2297d6, Priya’s statement can never be true\n"
        + "whodunit: warning: in case own-bb2297d6, Tom confesses\n"
        + "whodunit: warning: in case own-bb2297d6, Tom and Zoë say the same thing\n",
    }
  })
}
