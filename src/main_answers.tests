// The one-line answer that --answer prints.
import server/scenarios { CommandResult, run_command }
import ./main { run_draft, warning_line, with_tool }
import ./reader { answer_by_hand }
import ./samples { all_blank, draft_of_three, one_never_true, readme_draft }

test "--answer prints a seed's answer in one line, with its warnings" with scenarios {
  with_tool(() => {
    expect run_command("--seed 1 --answer") == CommandResult {
      stdout: "Case 1-4-2: Ben ate the cake. The two liars were Aiko and Caleb.\n",
    }

    expect run_command("--seed 32 --suspects 3 --liars 1 --answer") == CommandResult {
      stdout: "Case 32-3-1: Barry ate the cake. The liar was Amara.\n",
      stderr: warning_line("32-3-1", "Barry confesses"),
    }

    result = run_command("--seed 7 --suspects 6 --liars 5 --answer")
    expect result.exit_code == 0
    expect result.stdout
      == "Case 7-6-5: Emi ate the cake. The five liars were Arjun, Bruno, Chidi, Doug and Emi.\n"
  })
}

test "--answer says so if the clues don't settle every liar" with scenarios {
  with_tool(() => {
    expect run_command("--seed 31 --answer") == CommandResult {
      stdout: "Case 31-4-2: Chen ate the cake. "
        + "The two liars included Abe, but the clues don’t settle who else lied.\n",
    }
  })
}

test "--answer needs no seed for a finished draft, and lists the liars in its order"
    with scenarios {
  draft = """
    The cake was gone by noon.
    Exactly one suspect ate the cake. Exactly three of the five are lying.
    Zoë: Either Al ate the cake or José is lying, or both.
    Tom: Priya didn’t eat the cake.
    Priya: Either I ate the cake or Zoë ate it, or both.
    José: Al ate the cake.
    Al: Either Zoë is lying or Priya is lying, but not both.
    """

  with_tool(() => {
    expect run_draft(draft, "--answer") == CommandResult {
      stdout: "Case own-0c4d9aa2: Priya ate the cake. The three liars were Tom, José and Al.\n",
    }

    expect run_draft("?\n{draft}", "--answer").exit_code == 0
  })
}

test "--answer warns of a draft's statement that can never be true" with scenarios {
  with_tool(() => {
    expect run_draft(draft_of_three(one_never_true), "--answer") == CommandResult {
      stdout: "Case own-49dfd779: Zoë ate the cake. The liar was Priya.\n",
      stderr: "whodunit: warning: in case own-49dfd779, Priya’s statement can never be true\n",
    }
  })
}

test "--answer won't fill a blank without a seed, and says what to do if that's lost"
    with scenarios {
  with_tool(() => {
    expect run_draft(readme_draft(), "--answer") == CommandResult {
      exit_code: 2,
      stderr: "whodunit: the draft has a “?”, so --answer needs the --seed that filled it, "
        + "or type the printed statement over each “?”\n",
    }
  })
}

test "--answer fills the blanks as --text did with that seed" with scenarios {
  draft = each(readme_draft(), draft_of_three(all_blank))
  with_tool(
    () => for seed in 0..20 {
      text = run_draft(draft, "--text --seed {seed}").stdout
      expect run_draft(draft, "--answer --seed {seed}")
        == CommandResult { stdout: answer_by_hand(text) }
    }
  )
}

test "--answer refuses a broken or missing draft as --text does" with scenarios {
  draft = draft_of_three("Priya: Tom did it.\nTom: ?\nZoë: ?")
  with_tool(() => {
    result = run_draft(draft, "--answer")
    expect result.exit_code == 2 and result == run_draft(draft, "--text")
    expect run_command("--from lost.txt --answer") == run_command("--from lost.txt --text")
  })
}
