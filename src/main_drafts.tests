// What the command makes of a finished draft.
import server/scenarios { CommandResult }
import ./main { run_draft, seed_1, with_tool }
import ./samples { draft_of_three, finished, one_confession }
import ./wording { question }

const own_0f1314a0: [u8] = embed "../test/case-own-0f1314a0.txt"
const own_b6db7f5c: [u8] = embed "../test/case-own-b6db7f5c.txt"
const own_ec987b45: [u8] = embed "../test/case-own-ec987b45.txt"

test "a case's text is a draft, which gets a case number of its own" with scenarios {
  text = seed_1.utf8_lossy()
  with_tool(() => {
    expect run_draft(text, "--text")
      == CommandResult { stdout: text.replace("1-4-2", "own-50d8e732") }
  })
}

test "a draft is printed in the usual wording, whatever the seed" with scenarios {
  lines = [
    "The cake was meant for R&D's <big> launch.",
    "  By noon, only the plate was left.  ",
    "",
    "Exactly one suspect ate the cake. Exactly two of the four are lying.",
    "Tom (he): Zoë ate it.",
    "Zoë (she): \"Either Tom ate the cake or Al is lying, but not both.\"",
    "Alexandria: If Alexandria didn't eat it, then Tom is telling the truth.",
    "Al: “Alexandria ate the cake, and Zoë is lying.”",
  ]

  arguments = each("--text --seed 9", "--text")
  with_tool(() => {
    expect run_draft(lines.join("\r\n"), arguments)
      == CommandResult { stdout: own_0f1314a0.utf8_lossy() }
  })
}

test "a first line is a title only if “Case” is followed by a case number" with scenarios {
  rest = draft_of_three(one_confession, "Or so we thought.")
  with_tool(() => {
    expect run_draft("Which Suspect Is Lying? Case closed.\n{rest}", "--text") == CommandResult {
      stdout: own_b6db7f5c.utf8_lossy(),
      stderr: "whodunit: warning: in case own-b6db7f5c, Zoë confesses\n",
    }

    expect run_draft("Which Suspect Is Lying? Case 12\n{rest}", "--answer") == CommandResult {
      stdout: "Case own-e01278fd: Zoë ate the cake. The liar was Priya.\n",
      stderr: "whodunit: warning: in case own-e01278fd, Zoë confesses\n",
    }
  })
}

test "a file of several puzzles is read as its first" with scenarios {
  rule = "Exactly one suspect ate the cake. Exactly two of the three are lying."
  second = draft_of_three("Al: ?\nBo: ?\nCy: ?", rule: rule)
  with_tool(() => {
    expect run_draft("\u{feff}{draft_of_three(finished)}{question}\n{second}", "--text")
      == CommandResult { stdout: own_ec987b45.utf8_lossy() }
  })
}
