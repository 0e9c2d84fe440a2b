// These tests run the real main on a simulated machine. Those of seeds are here, after the helpers
// that they all share, and each other feature's are in a file such as main_saving.tests.
import server/scenarios { CommandResult, read_file, run_command, write_file }
import ./puzzle { LiarCount, SuspectCount }
import ./reader { answer_by_hand }
import ./samples {
  all_blank, case_number_in, draft_of_three, finished, one_blank, one_confession, readme_draft,
}
import ./wording { question }

pub fn with_tool(scene: fn()) { scenarios.run(main, autostart: false, scene) }

pub fn run_draft(draft: Str, arguments: Str) -> CommandResult {
  write_file("draft.txt", draft)
  run_command("--from draft.txt {arguments}")
}

pub fn warning_line(case_number: Str, flaw: Str) -> Text {
  "whodunit: warning: in case {case_number}, {flaw}; try another seed\n"
}

pub const seed_1: [u8] = embed "../test/seed-1.txt"
const case_31_4_2: [u8] = embed "../test/case-31-4-2.txt"
const case_11_3_2: [u8] = embed "../test/case-11-3-2.txt"

test "a seed always makes the same puzzle" with scenarios {
  (arguments, text) = each(
    ("--seed 1", seed_1),
    ("--seed 31", case_31_4_2),
    ("--seed 11 --suspects 3 --liars 2", case_11_3_2),
  )

  with_tool(() => {
    expect run_command("--text {arguments}").stdout.bytes == text
  })
}

test "a seed that's given makes its case, even if that has an echo" with scenarios {
  with_tool(() => {
    text = run_command("--text --seed 182 --suspects 5 --liars 3").stdout
    expect text.contains("Astrid: “Chloe didn’t eat the cake, and Dario is lying.”")
    expect text.contains("Eric: “Dario is lying, and Chloe didn’t eat the cake.”")
  })
}

// In case 31-4-2, the clues don't settle whether Bilal or Delia lies.
test "a key that can't name every liar doesn't promise to, in its text or on its page"
    with scenarios {
  with_tool(() => {
    closing = "That leaves Chen. Now some of the liars can be named."
    expect run_command("--seed 31 --text").stdout.contains("\n{closing}\n")

    expect run_command("--seed 31").exit_code == 0
    key = read_file("case-31-4-2-key.svg") else panic("it wasn't saved")
    expect key.contains(">{closing}<")
  })
}

test "each run makes a new puzzle, and its case number makes it again" with scenarios {
  with_tool(() => {
    first = run_command("--text --suspects 5 --liars 3").stdout
    expect run_command("--text --suspects 5 --liars 3").stdout != first

    case_number = case_number_in(first)
    [seed, suspects, liars] = case_number.split('-').list() else panic("it has three parts")
    expect run_command("--text --seed {seed} --suspects {suspects} --liars {liars}").stdout == first
  })
}

// Returns the case number of a run whose first fresh seed is this one, and whose second is 1.
fn case_made_after(seed: Seed, suspects: SuspectCount, liars: LiarCount) -> Text {
  Random.below.answer_next(seed)
  Random.below.answer_next(1)
  choose_edition(Options {
    suspects,
    liars,
    seed: none,
    from: none,
    out: none,
    text: false,
    answer: false,
  }).case_number
}

// In case 182-5-3, Astrid and Eric both say that Chloe is innocent and Dario is lying.
test "a new puzzle never has two suspects say the same thing in a different order" {
  expect case_made_after(182, 5, 3) == "1-5-3"
}

test "a new puzzle never has two suspects say the same thing in other words" {
  // "If Esme ate the cake, then Celia is telling the truth", and Esme's
  // "If Celia is lying, then I didn't eat the cake"
  expect case_made_after(1743, 5, 2) == "1-5-2"

  // "Carl ate the cake", and the third suspect's "Arlo didn't eat the cake, and I didn't eat it"
  expect case_made_after(91, 3, 2) == "1-3-2"
}

// In case 32-3-1, Barry ate the cake, and says that neither of the other two did.
test "in a new puzzle, nobody confesses by clearing everyone else" {
  expect case_made_after(32, 3, 1) == "1-3-1"
}

test "an impossible request is refused" with scenarios {
  (arguments, complaint) = each(
    ("--suspects 2", "--suspects"),
    ("--suspects 7", "--suspects"),
    ("--liars 0", "--liars"),
    ("--liars 4", "--liars has to be less than --suspects"),
    ("--seed -1", "--seed"),
    ("--seed cake", "--seed"),
    ("--from draft.txt --suspects 4", "--from can't have"),
    ("--from draft.txt --liars 2", "--from can't have"),
    ("--from draft.txt --liars 5", "--from can't have"),
    ("--text --out week", "--text saves nothing"),
    ("--answer", "--seed"),
    ("--answer --suspects 5 --liars 3", "--seed"),
    ("--seed 1 --answer --out week", "can't have --text or --out"),
    ("--seed 1 --answer --text", "can't have --text or --out"),
  )

  with_tool(() => {
    result = run_command(arguments)
    expect result.exit_code == 2 and result.stdout == ""
    expect result.stderr.contains(complaint)
  })
}

const own_0f1314a0: [u8] = embed "../test/case-own-0f1314a0.txt"

test "a case's text is a draft, which gets a case number of its own" with scenarios {
  text = seed_1.utf8_lossy()
  with_tool(() => {
    expect run_draft(text, "--text")
      == CommandResult { stdout: text.replace("1-4-2", "own-50d8e732") }
  })
}

test "a draft is printed in the usual wording, whatever the seed" with scenarios {
  lines = [
    "The cake was meant for R&D's <big> launch.",
    "  By noon, only the plate was left.  ",
    "",
    "Exactly one suspect ate the cake. Exactly two of the four are lying.",
    "Tom (he): Zoë ate it.",
    "Zoë (she): \"Either Tom ate the cake or Al is lying, but not both.\"",
    "Alexandria: If Alexandria didn't eat it, then Tom is telling the truth.",
    "Al: “Alexandria ate the cake, and Zoë is lying.”",
  ]

  arguments = each("--text --seed 9", "--text")
  with_tool(() => {
    expect run_draft(lines.join("\r\n"), arguments)
      == CommandResult { stdout: own_0f1314a0.utf8_lossy() }
  })
}

test "a bare or is refused with its line, and both ways to mend it" with scenarios {
  draft = draft_of_three(
    "\nPriya: Tom is lying.\nTom: Either Priya is lying or Zoë ate the cake.\nZoë: I didn't eat the cake."
  )

  with_tool(() => {
    result = run_draft(draft, "--text")
    expect result.exit_code == 2 and result.stdout == ""
    expect result.stderr.starts_with("whodunit: line 5: ")
    expect result.stderr.contains("or both") and result.stderr.contains("but not both")
  })
}

test "an unsound draft gives only the first error that applies" with scenarios {
  (lineup, error) = each(
    (
      "Priya: Tom is telling the truth.\nTom: Priya is lying.\nZoë: I ate it.",
      "nobody can be guilty",
    ),
    (
      "Zoë: Tom ate the cake.\nTom: I didn't eat the cake.\nPriya: Zoë is lying.",
      "more than one could be guilty: Zoë, Priya",
    ),
    (
      "Priya: Tom is telling the truth.\nTom: Priya is telling the truth.\nZoë: Tom didn't eat the cake.",
      "the key would need a second guess",
    ),
    ("Priya: Tom is lying.\nTom: Priya is lying.\nZoë: Tom ate the cake.", "no liar can be named"),
    (
      "Priya: Tom is telling the truth.\nTom: Priya is lying.\nZoë: ?",
      "found no statements that work",
    ),
  )

  arguments = each("--text --seed 1", "--answer --seed 1", "--out week")
  with_tool(() => {
    expect run_draft(draft_of_three(lineup), arguments)
      == CommandResult { exit_code: 3, stderr: "whodunit: {error}\n" }
  })
}

test "a seed repeats a filling, and without one each run draws afresh" with scenarios {
  draft = draft_of_three("Priya: {each("?", "Tom is lying.")}\nTom: ?\nZoë: ?")
  with_tool(() => {
    first = run_draft(draft, "--text --seed 7")
    expect first.exit_code == 0 and first.stderr == ""
    expect run_draft(draft, "--text --seed 7") == first
    expect run_draft(draft, "--text --seed 8") != first
    expect Set.of(List.filled_by(4, _ => run_draft(draft, "--text").stdout)).size > 1
  })
}

test "a story that won't fit is refused, except as text" with scenarios {
  draft = "It was a long day.\n".repeat(100) + draft_of_three(all_blank)
  with_tool(() => {
    expect run_draft(draft, "--out week")
      == CommandResult { exit_code: 2, stderr: "whodunit: the story won’t fit on the page\n" }
    expect run_draft(draft, "--text").exit_code == 0
    expect run_draft(draft, "--answer --seed 1").exit_code == 0
  })
}

test "says so if it can't read the draft" with scenarios {
  with_tool(() => {
    result = run_command("--from lost.txt")
    expect result.exit_code == 1 and result.stdout == "" and result.stderr.contains("lost.txt")
  })
}

test "a draft that's filled without a seed says how to make it again" with scenarios {
  with_tool(() => {
    Random.below.answer_next(1)
    expect run_draft(readme_draft(), "--out week") == CommandResult {
      stdout: "week/case-own-bb913694-puzzle.svg\nweek/case-own-bb913694-key.svg\n",
      stderr: "whodunit: to make case own-bb913694 again, give --seed 1\n",
    }
  })
}

// Returns case 1-4-2's text, with a "?" for the statement of each speaker whose bit is set.
fn seed_1_with_blanks(speakers: Int) -> Text {
  var draft = seed_1.utf8_lossy()
  for speaker, name in ["Aiko", "Ben", "Caleb", "Delia"] {
    if ((speakers >> speaker) & 1) == 0 { continue }
    line =
      draft.lines().first_where(line => line.starts_with("{name}: ")) else panic("they all speak")
    draft = draft.replace(line, "{name}: ?")
  }

  draft
}

fn seed_shown_by(run: CommandResult) -> Str {
  expect run.exit_code == 0 and run.stderr.contains(" again, give --seed ")
  run.stderr.words().last() else panic("it isn't blank")
}

type SomeOfFour = Int where 1 <= it < 1 << 4

test "the seed that's shown makes the same text, and answers it" (blanks: SomeOfFour)
    with scenarios {
  draft = seed_1_with_blanks(blanks)
  with_tool(() => {
    first = run_draft(draft, "--text")
    seed = seed_shown_by(first)
    answer = CommandResult { stdout: answer_by_hand(first.stdout) }
    expect run_draft(draft, "--text --seed {seed}") == CommandResult { stdout: first.stdout }
    expect run_draft(draft, "--answer --seed {seed}") == answer

    // If the seed is lost, the printed statements will do.
    expect run_draft(first.stdout, "--answer") == answer
  })
}

test "the seed that's shown makes the same pages" (blanks: SomeOfFour) with scenarios {
  draft = seed_1_with_blanks(blanks)
  with_tool(() => {
    first = run_draft(draft, "--out first")
    again = run_draft(draft, "--out again --seed {seed_shown_by(first)}")
    expect again == CommandResult { stdout: first.stdout.replace("first/", "again/") }
    for name in first.stdout.lines() {
      page = read_file(name) else panic("it wasn't saved")
      expect read_file(name.replace("first/", "again/")) == page
    }
  })
}

test "the seed is shown after any warnings" with scenarios {
  with_tool(() => {
    Random.below.answer_next(7)
    result = run_draft(draft_of_three("Priya: I ate the cake.\nTom: ?\nZoë: ?"), "--text")
    case_number = case_number_in(result.stdout)
    expect result.exit_code == 0
    expect result.stderr
      == "whodunit: warning: in case {case_number}, Priya confesses\n"
        + "whodunit: to make case {case_number} again, give --seed 7\n"
  })
}

const own_b6db7f5c: [u8] = embed "../test/case-own-b6db7f5c.txt"

test "a first line is a title only if “Case” is followed by a case number" with scenarios {
  rest = draft_of_three(one_confession, "Or so we thought.")
  with_tool(() => {
    expect run_draft("Which Suspect Is Lying? Case closed.\n{rest}", "--text") == CommandResult {
      stdout: own_b6db7f5c.utf8_lossy(),
      stderr: "whodunit: warning: in case own-b6db7f5c, Zoë confesses\n",
    }

    expect run_draft("Which Suspect Is Lying? Case 12\n{rest}", "--answer") == CommandResult {
      stdout: "Case own-e01278fd: Zoë ate the cake. The liar was Priya.\n",
      stderr: "whodunit: warning: in case own-e01278fd, Zoë confesses\n",
    }
  })
}

test "a lost quotation mark is reported as that" with scenarios {
  text = seed_1.utf8_lossy()
  (draft, number) = each(
    (text.replace("but not both.”", "but not both."), 7),
    (text.replace("Caleb didn’t eat the cake.”", "Caleb didn’t eat the cake."), 10),
    (readme_draft().replace("Zoë: ?", "Zoë: ?\""), 5),
  )

  problem = "a statement needs a quotation mark at both ends or at neither"
  with_tool(() => {
    expect run_draft(draft, "--text --seed 1")
      == CommandResult { exit_code: 2, stderr: "whodunit: line {number}: {problem}\n" }
  })
}

test "a story isn't blamed for a bad rule" with scenarios {
  story = "Nobody knows exactly who is lying."
  (rule, end, error) = each(
    ("One suspect ate the cake. One of the three is lying.", "", "the rule is missing"),
    (
      "Exactly one of the three is lying.",
      "Who ate the cake, and who must be lying?\n",
      "line 2: the rule needs",
    ),
  )

  draft = draft_of_three(one_blank, story, rule) + end
  with_tool(() => {
    result = run_draft(draft, "--text --seed 1")
    expect result.exit_code == 2 and result.stdout == ""
    expect result.stderr.starts_with("whodunit: {error}")
  })
}

test "a story that asks the closing question is told so, with its line" with scenarios {
  draft = draft_of_three(one_blank, "Who ate the cake, and who must be lying? Read on.")
  with_tool(() => {
    expect run_draft(draft, "--text --seed 1") == CommandResult {
      exit_code: 2,
      stderr: "whodunit: line 1: the story can’t ask “Who ate the cake, and who must be lying?”, "
        + "since that ends a draft\n",
    }
  })
}

const own_ec987b45: [u8] = embed "../test/case-own-ec987b45.txt"

test "a file of several puzzles is read as its first" with scenarios {
  rule = "Exactly one suspect ate the cake. Exactly two of the three are lying."
  second = draft_of_three("Al: ?\nBo: ?\nCy: ?", rule: rule)
  with_tool(() => {
    expect run_draft("\u{feff}{draft_of_three(finished)}{question}\n{second}", "--text")
      == CommandResult { stdout: own_ec987b45.utf8_lossy() }
  })
}

test "if the first of several puzzles has a bad rule, its closing question is refused"
    with scenarios {
  second = draft_of_three(finished)
  first = second.replace("one of the three", "1 of the three")
  with_tool(() => {
    expect run_draft("{first}{question}\n{second}", "--text") == CommandResult {
      exit_code: 2,
      stderr: "whodunit: line 6: the story can’t ask “{question}”, since that ends a draft\n",
    }
  })
}

test "a mistake in the names is reported before one in an earlier statement" with scenarios {
  with_tool(() => {
    expect run_draft(draft_of_three("Priya: Tom did it.\nZoë: ?\nZoë: ?"), "--text")
      == CommandResult {
        exit_code: 2,
        stderr: "whodunit: line 5: two suspects have the name Zoë\n",
      }
  })
}

test "quotation marks that curl the wrong way are read as part of the statement" with scenarios {
  lineup = finished.replace("Tom ate the cake.", "”Tom ate the cake.“")
  with_tool(() => {
    result = run_draft(draft_of_three(lineup), "--text")
    expect result.exit_code == 2 and result.stdout == ""
    expect result.stderr.starts_with("whodunit: line 3: a statement has to be")
  })
}

test "a finished draft whose story won't fit is refused" with scenarios {
  with_tool(() => {
    expect run_draft("It was a long day.\n".repeat(60) + draft_of_three(finished), "--out week")
      == CommandResult { exit_code: 2, stderr: "whodunit: the story won’t fit on the page\n" }
  })
}
