// How the command fills a draft's blanks, and the seed that it then shows.
import server/scenarios { CommandResult, read_file }
import ./main { run_draft, seed_1, with_tool }
import ./reader { answer_by_hand }
import ./samples { case_number_in, draft_of_three, readme_draft }

test "a seed repeats a filling, and without one each run draws afresh" with scenarios {
  draft = draft_of_three("Priya: {each("?", "Tom is lying.")}\nTom: ?\nZoë: ?")
  with_tool(() => {
    first = run_draft(draft, "--text --seed 7")
    expect first.exit_code == 0 and first.stderr == ""
    expect run_draft(draft, "--text --seed 7") == first
    expect run_draft(draft, "--text --seed 8") != first
    expect Set.of(List.filled_by(4, _ => run_draft(draft, "--text").stdout)).size > 1
  })
}

test "a draft that's filled without a seed says how to make it again" with scenarios {
  with_tool(() => {
    Random.below.answer_next(1)
    expect run_draft(readme_draft(), "--out week") == CommandResult {
      stdout: "week/case-own-bb913694-puzzle.svg\nweek/case-own-bb913694-key.svg\n",
      stderr: "whodunit: to make case own-bb913694 again, give --seed 1\n",
    }
  })
}

// Returns case 1-4-2's text, with a "?" for the statement of each speaker whose bit is set.
fn seed_1_with_blanks(speakers: Int) -> Text {
  var draft = seed_1.utf8_lossy()
  for speaker, name in ["Aiko", "Ben", "Caleb", "Delia"] {
    if ((speakers >> speaker) & 1) == 0 { continue }
    line =
      draft.lines().first_where(line => line.starts_with("{name}: ")) else panic("they all speak")
    draft = draft.replace(line, "{name}: ?")
  }

  draft
}

fn seed_shown_by(run: CommandResult) -> Str {
  expect run.exit_code == 0 and run.stderr.contains(" again, give --seed ")
  run.stderr.words().last() else panic("it isn't blank")
}

type SomeOfFour = Int where 1 <= it < 1 << 4

test "the seed that's shown makes the same text, and answers it" (blanks: SomeOfFour)
    with scenarios {
  draft = seed_1_with_blanks(blanks)
  with_tool(() => {
    first = run_draft(draft, "--text")
    seed = seed_shown_by(first)
    answer = CommandResult { stdout: answer_by_hand(first.stdout) }
    expect run_draft(draft, "--text --seed {seed}") == CommandResult { stdout: first.stdout }
    expect run_draft(draft, "--answer --seed {seed}") == answer

    // If the seed is lost, the printed statements will do.
    expect run_draft(first.stdout, "--answer") == answer
  })
}

test "the seed that's shown makes the same pages" (blanks: SomeOfFour) with scenarios {
  draft = seed_1_with_blanks(blanks)
  with_tool(() => {
    first = run_draft(draft, "--out first")
    again = run_draft(draft, "--out again --seed {seed_shown_by(first)}")
    expect again == CommandResult { stdout: first.stdout.replace("first/", "again/") }
    for name in first.stdout.lines() {
      page = read_file(name) else panic("it wasn't saved")
      expect read_file(name.replace("first/", "again/")) == page
    }
  })
}

test "the seed is shown after any warnings" with scenarios {
  with_tool(() => {
    Random.below.answer_next(7)
    result = run_draft(draft_of_three("Priya: I ate the cake.\nTom: ?\nZoë: ?"), "--text")
    case_number = case_number_in(result.stdout)
    expect result.exit_code == 0
    expect result.stderr
      == "whodunit: warning: in case {case_number}, Priya confesses\n"
        + "whodunit: to make case {case_number} again, give --seed 7\n"
  })
}
