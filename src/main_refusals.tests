// The errors and exit codes for wrong options, and for drafts that the command can't use.
import server/scenarios { CommandResult, run_command }
import ./main { run_draft, seed_1, with_tool }
import ./samples { all_blank, draft_of_three, finished, one_blank, readme_draft }
import ./wording { question }

test "an impossible request is refused" with scenarios {
  (arguments, complaint) = each(
    ("--suspects 2", "--suspects"),
    ("--suspects 7", "--suspects"),
    ("--liars 0", "--liars"),
    ("--liars 4", "--liars has to be less than --suspects"),
    ("--seed -1", "--seed"),
    ("--seed cake", "--seed"),
    ("--from draft.txt --suspects 4", "--from can't have"),
    ("--from draft.txt --liars 2", "--from can't have"),
    ("--from draft.txt --liars 5", "--from can't have"),
    ("--text --out week", "--text saves nothing"),
    ("--answer", "--seed"),
    ("--answer --suspects 5 --liars 3", "--seed"),
    ("--seed 1 --answer --out week", "can't have --text or --out"),
    ("--seed 1 --answer --text", "can't have --text or --out"),
  )

  with_tool(() => {
    result = run_command(arguments)
    expect result.exit_code == 2 and result.stdout == ""
    expect result.stderr.contains(complaint)
  })
}

test "says so if it can't read the draft" with scenarios {
  with_tool(() => {
    result = run_command("--from lost.txt")
    expect result.exit_code == 1 and result.stdout == "" and result.stderr.contains("lost.txt")
  })
}

test "a story isn't blamed for a bad rule" with scenarios {
  story = "Nobody knows exactly who is lying."
  (rule, end, error) = each(
    ("One suspect ate the cake. One of the three is lying.", "", "the rule is missing"),
    (
      "Exactly one of the three is lying.",
      "Who ate the cake, and who must be lying?\n",
      "line 2: the rule needs",
    ),
  )

  draft = draft_of_three(one_blank, story, rule) + end
  with_tool(() => {
    result = run_draft(draft, "--text --seed 1")
    expect result.exit_code == 2 and result.stdout == ""
    expect result.stderr.starts_with("whodunit: {error}")
  })
}

test "a story that asks the closing question is told so, with its line" with scenarios {
  draft = draft_of_three(one_blank, "Who ate the cake, and who must be lying? Read on.")
  with_tool(() => {
    expect run_draft(draft, "--text --seed 1") == CommandResult {
      exit_code: 2,
      stderr: "whodunit: line 1: the story can’t ask “Who ate the cake, and who must be lying?”, "
        + "since that ends a draft\n",
    }
  })
}

test "if the first of several puzzles has a bad rule, its closing question is refused"
    with scenarios {
  second = draft_of_three(finished)
  first = second.replace("one of the three", "1 of the three")
  with_tool(() => {
    expect run_draft("{first}{question}\n{second}", "--text") == CommandResult {
      exit_code: 2,
      stderr: "whodunit: line 6: the story can’t ask “{question}”, since that ends a draft\n",
    }
  })
}

test "a mistake in the names is reported before one in an earlier statement" with scenarios {
  with_tool(() => {
    expect run_draft(draft_of_three("Priya: Tom did it.\nZoë: ?\nZoë: ?"), "--text")
      == CommandResult {
        exit_code: 2,
        stderr: "whodunit: line 5: two suspects have the name Zoë\n",
      }
  })
}

test "a bare or is refused with its line, and both ways to mend it" with scenarios {
  draft = draft_of_three(
    "\nPriya: Tom is lying.\nTom: Either Priya is lying or Zoë ate the cake.\nZoë: I didn't eat the cake."
  )

  with_tool(() => {
    result = run_draft(draft, "--text")
    expect result.exit_code == 2 and result.stdout == ""
    expect result.stderr.starts_with("whodunit: line 5: ")
    expect result.stderr.contains("or both") and result.stderr.contains("but not both")
  })
}

test "a lost quotation mark is reported as that" with scenarios {
  text = seed_1.utf8_lossy()
  (draft, number) = each(
    (text.replace("but not both.”", "but not both."), 7),
    (text.replace("Caleb didn’t eat the cake.”", "Caleb didn’t eat the cake."), 10),
    (readme_draft().replace("Zoë: ?", "Zoë: ?\""), 5),
  )

  problem = "a statement needs a quotation mark at both ends or at neither"
  with_tool(() => {
    expect run_draft(draft, "--text --seed 1")
      == CommandResult { exit_code: 2, stderr: "whodunit: line {number}: {problem}\n" }
  })
}

test "quotation marks that curl the wrong way are read as part of the statement" with scenarios {
  lineup = finished.replace("Tom ate the cake.", "”Tom ate the cake.“")
  with_tool(() => {
    result = run_draft(draft_of_three(lineup), "--text")
    expect result.exit_code == 2 and result.stdout == ""
    expect result.stderr.starts_with("whodunit: line 3: a statement has to be")
  })
}

test "an unsound draft gives only the first error that applies" with scenarios {
  (lineup, error) = each(
    (
      "Priya: Tom is telling the truth.\nTom: Priya is lying.\nZoë: I ate it.",
      "nobody can be guilty",
    ),
    (
      "Zoë: Tom ate the cake.\nTom: I didn't eat the cake.\nPriya: Zoë is lying.",
      "more than one could be guilty: Zoë, Priya",
    ),
    (
      "Priya: Tom is telling the truth.\nTom: Priya is telling the truth.\nZoë: Tom didn't eat the cake.",
      "the key would need a second guess",
    ),
    ("Priya: Tom is lying.\nTom: Priya is lying.\nZoë: Tom ate the cake.", "no liar can be named"),
    (
      "Priya: Tom is telling the truth.\nTom: Priya is lying.\nZoë: ?",
      "found no statements that work",
    ),
  )

  arguments = each("--text --seed 1", "--answer --seed 1", "--out week")
  with_tool(() => {
    expect run_draft(draft_of_three(lineup), arguments)
      == CommandResult { exit_code: 3, stderr: "whodunit: {error}\n" }
  })
}

test "a story that won't fit is refused, except as text" with scenarios {
  draft = "It was a long day.\n".repeat(100) + draft_of_three(all_blank)
  with_tool(() => {
    expect run_draft(draft, "--out week")
      == CommandResult { exit_code: 2, stderr: "whodunit: the story won’t fit on the page\n" }
    expect run_draft(draft, "--text").exit_code == 0
    expect run_draft(draft, "--answer --seed 1").exit_code == 0
  })
}

test "a finished draft whose story won't fit is refused" with scenarios {
  with_tool(() => {
    expect run_draft("It was a long day.\n".repeat(60) + draft_of_three(finished), "--out week")
      == CommandResult { exit_code: 2, stderr: "whodunit: the story won’t fit on the page\n" }
  })
}
