// These tests run the real main on a simulated machine.
import server/scenarios { CommandResult, power_loss, read_file, run_command, write_file }
import ./reader { read_puzzle }

fn with_tool(scene: fn()) { scenarios.run(main, autostart: false, scene) }

const seed_1: [u8] = embed "../test/seed-1.txt"
const case_31_4_2: [u8] = embed "../test/case-31-4-2.txt"
const case_11_3_2: [u8] = embed "../test/case-11-3-2.txt"
const case_32_3_1: [u8] = embed "../test/case-32-3-1.txt"
const case_5_5_2: [u8] = embed "../test/case-5-5-2.txt"

test "a seed always makes the same puzzle" with scenarios {
  (arguments, text) = each(
    ("--seed 1", seed_1),
    ("--seed 31", case_31_4_2),
    ("--seed 11 --suspects 3 --liars 2", case_11_3_2),
  )

  with_tool(() => {
    expect run_command("--text {arguments}").stdout.bytes == text
  })
}

test "each run makes a new puzzle, and its case number makes it again" with scenarios {
  with_tool(() => {
    first = run_command("--text --suspects 5 --liars 3").stdout
    expect run_command("--text --suspects 5 --liars 3").stdout != first

    case_number = first.lines()[0].words().last() else panic("the title isn't blank")
    [seed, suspects, liars] = case_number.split('-').list() else panic("it has three parts")
    expect run_command("--text --seed {seed} --suspects {suspects} --liars {liars}").stdout == first
  })
}

// In case 182-5-3, Astrid and Eric both say that Chloe is innocent and Dario is lying.
test "a new puzzle never has two suspects say the same thing in a different order" {
  Random.below.answer_next(182)
  Random.below.answer_next(183)
  expect choose_edition(Options {
    suspects: 5,
    liars: 3,
    seed: none,
    out: none,
    text: false,
  }).case_number == "183-5-3"
}

// Returns the case number of a run whose first fresh seed is this one, and whose second is 1.
fn case_made_after(seed: Seed, suspects: SuspectCount, liars: LiarCount) -> Text {
  Random.below.answer_next(seed)
  Random.below.answer_next(1)
  choose_edition(Options { suspects, liars, seed: none, out: none, text: false }).case_number
}

test "a new puzzle never has two suspects say the same thing in other words" {
  // "If Esme ate the cake, then Celia is telling the truth", and Esme's
  // "If Celia is lying, then I didn't eat the cake"
  expect case_made_after(1743, 5, 2) == "1-5-2"

  // "Carl ate the cake", and the third suspect's "Arlo didn't eat the cake, and I didn't eat it"
  expect case_made_after(91, 3, 2) == "1-3-2"
}

// In case 32-3-1, Barry ate the cake, and says that neither of the other two did.
test "in a new puzzle, nobody confesses by clearing everyone else" {
  expect case_made_after(32, 3, 1) == "1-3-1"
}

test "a case that was printed with an echo can still be made again" with scenarios {
  with_tool(() => {
    text = run_command("--text --seed 182 --suspects 5 --liars 3").stdout
    expect text.contains("Astrid: “Chloe didn’t eat the cake, and Dario is lying.”")
    expect text.contains("Eric: “Dario is lying, and Chloe didn’t eat the cake.”")
  })
}

fn warning_line(case_number: Str, flaw: Str) -> Text {
  "whodunit: warning: in case {case_number}, {flaw}; try another seed\n"
}

test "a flawed case is printed as it always was, with a warning" with scenarios {
  (arguments, text, case_number, flaw) = each(
    ("--seed 32 --suspects 3 --liars 1", case_32_3_1, "32-3-1", "Barry confesses"),
    ("--seed 5 --suspects 5", case_5_5_2, "5-5-2", "Dora and Edith say the same thing"),
  )

  with_tool(() => {
    result = run_command("{arguments} --text")
    expect result.exit_code == 0 and result.stdout.bytes == text
    expect result.stderr == warning_line(case_number, flaw)
  })
}

test "a flawed case is saved as it always was, with a warning" with scenarios {
  edition = make_edition(Recipe { seed: 47, suspect_count: 4, liar_count: 1 })
  with_tool(() => {
    expect run_command("--seed 47 --liars 1 --out week") == CommandResult {
      stdout: "week/case-47-4-1-puzzle.svg\nweek/case-47-4-1-key.svg\n",
      stderr: warning_line("47-4-1", "Astrid and Diego say the same thing"),
    }

    expect read_file("week/case-47-4-1-puzzle.svg") == edition.puzzle_svg()
    expect read_file("week/case-47-4-1-key.svg") == edition.key_svg()
  })
}

// Checks that a run warns of just the flaws that a reader finds in its words, and counts them.
fn check_warnings(seed: Seed, suspects: SuspectCount, liars: LiarCount) -> Int {
  result = run_command("--text --seed {seed} --suspects {suspects} --liars {liars}")
  complaints = read_puzzle(result.stdout).complaints() catch e { panic("can't read {e.words}") }
  expect result.exit_code == 0
  expect result.stderr
    == complaints.map(flaw => warning_line("{seed}-{suspects}-{liars}", flaw)).join("")
  complaints.size
}

test "a year of each size warns of just the flaws that a reader finds" with scenarios {
  suspects = each(3..=6)
  liars = each(1..suspects)
  with_tool(() => for week in 1..=52 { _ = check_warnings(week, suspects, liars) })
}

test "a case with a confession and an echo warns of both" with scenarios {
  seed = each(191, 288, 502, 1190)
  with_tool(() => { expect check_warnings(seed, 3, 2) == 2 })
}

test "a flawed case that can't be saved gives only its error" with scenarios {
  with_tool(() => {
    write_file("case-47-4-1-puzzle.svg/in-the-way", "")
    result = run_command("--seed 47 --liars 1")
    expect result.exit_code == 1 and result.stderr.lines().size == 1
    expect result.stderr.contains("case-47-4-1-puzzle.svg")
  })
}

// In case 31-4-2, the clues don't settle whether Bilal or Delia lies.
test "a key that can't name every liar doesn't promise to, in its text or on its page"
    with scenarios {
  with_tool(() => {
    closing = "That leaves Chen. Now some of the liars can be named."
    expect run_command("--seed 31 --text").stdout.contains("\n{closing}\n")

    expect run_command("--seed 31").exit_code == 0
    key = read_file("case-31-4-2-key.svg") else panic("it wasn't saved")
    expect key.contains(">{closing}<")
  })
}

test "an impossible request is refused" with scenarios {
  (arguments, complaint) = each(
    ("--suspects 2", "--suspects"),
    ("--suspects 7", "--suspects"),
    ("--liars 0", "--liars"),
    ("--liars 4", "--liars has to be less than --suspects"),
    ("--seed -1", "--seed"),
    ("--seed cake", "--seed"),
    ("--text --out week", "--text saves nothing"),
  )

  with_tool(() => {
    result = run_command(arguments)
    expect result.exit_code == 2 and result.stdout == ""
    expect result.stderr.contains(complaint)
  })
}

test "saves the pages, and says where" with scenarios {
  with_tool(() => {
    expect run_command("--seed 1 --out week/2")
      == CommandResult { stdout: "week/2/case-1-4-2-puzzle.svg\nweek/2/case-1-4-2-key.svg\n" }
    page = read_file("week/2/case-1-4-2-puzzle.svg") else panic("it wasn't saved")
    expect page.contains(">Caleb didn’t eat the cake.<")
    expect page.contains("Exactly two of the four are lying.")
    expect not page.contains("Ben ate the cake.")

    key = read_file("week/2/case-1-4-2-key.svg") else panic("it wasn't saved")
    expect key.contains(">Ben ate the cake.<") and key.contains("Aiko and Caleb are lying.")
  })
}

test "a page's name has one slash before it, however many the folder's ends with" with scenarios {
  (folder, printed) = each(("week/", "week/"), ("week//", "week/"), ("/", "/"), ("///", "/"))
  with_tool(() => {
    expect run_command("--seed 1 --out {folder}")
      == CommandResult { stdout: "{printed}case-1-4-2-puzzle.svg\n{printed}case-1-4-2-key.svg\n" }
    expect read_file("{printed}case-1-4-2-puzzle.svg") is not none
    expect read_file("{printed}case-1-4-2-key.svg") is not none
  })
}

test "saving again replaces the same case in the current folder, and leaves others alone"
    with scenarios {
  with_tool(() => {
    write_file("case-1-4-2-key.svg", "damaged")
    write_file("case-1-4-3-key.svg", "last week’s")
    expect run_command("--seed 1").exit_code == 0

    key = read_file("case-1-4-2-key.svg") else panic("it wasn't saved")
    expect key.contains(">Ben ate the cake.<")
    expect read_file("case-1-4-3-key.svg") == "last week’s"
  })
}

test "says so if it can't save" with scenarios {
  with_tool(() => {
    write_file("taken", "")
    result = run_command("--out taken")
    expect result.exit_code == 1 and result.stdout == "" and result.stderr.contains("taken")
  })
}

test "if the key can't be saved, there's no puzzle to send to print" with scenarios {
  with_tool(() => {
    write_file("case-1-4-2-key.svg/in-the-way", "")
    result = run_command("--seed 1")
    expect result.exit_code == 1 and result.stderr.contains("case-1-4-2-key.svg")
    expect result.stdout == "" and read_file("case-1-4-2-puzzle.svg") is none
  })
}

test "whatever fails, a saved puzzle is whole and has its key, and success means both"
    with scenarios {
  edition = make_edition(Recipe { seed: 1, suspect_count: 4, liar_count: 2 })
  with_tool(() => {
    result = simulate(() => run_command("--seed 1 --out week"))
    power_loss()

    puzzle_page = read_file("week/case-1-4-2-puzzle.svg")
    if result.exit_code == 0 or result.stdout != "" or puzzle_page is not none {
      expect puzzle_page == edition.puzzle_svg()
      expect read_file("week/case-1-4-2-key.svg") == edition.key_svg()
    }
  })
}
