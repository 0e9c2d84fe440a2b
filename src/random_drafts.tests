// Has the model of a reader judge random drafts, and compares that with what the program makes of
// them.
import random { Rng }
import ./draft { parse_draft, printed }
import ./edition { UnsoundDraft, draft_edition }
import ./plain_text { answer_line, plain_text }
import ./reader { answer_by_hand, check_text, read_puzzle }
import ./story { pick }
import ./wording

// Has any statements that a draft may have, including those that the maker would never write.
fn random_draft(edit rng: Rng, size: Int) -> Text {
  names = rng.sample(["Zoë", "If", "Either", "Alexandria", "Al", "NAME"], size)
  var lines: List<Text> = ["It’s gone.", wording.rule_for(size, 1 + rng.below(size - 1))]
  predicates = ["ate it", "didn’t eat the cake", "is lying", "is telling the truth"]
  for speaker in names {
    parts = rng.sample(names, 2)
      .map(name => "{name} {predicates[rng.below(if name == speaker { 2 } else { 4 })]}")
    form = pick(edit rng, [
      "1.",
      "1, and 2.",
      "If 1, then 2.",
      "Either 1 or 2, or both.",
      "Either 1 or 2, but not both.",
    ])
    lines.push("{speaker}: “{form.replace("1", parts[0]).replace("2", parts[1])}”")
  }

  lines.join("\n")
}

// Returns whether the draft was printed.
fn check_draft(words: Str) -> Bool {
  reader = read_puzzle(words)
  draft = parse_draft(words)
  edition = draft_edition(draft, 0) catch UnsoundDraft(unsound) {
    expect unsound.message == (reader.dead_end() else "the key would need a second guess")
    return false
  }

  text = plain_text(edition)
  expect reader.dead_end() is none and check_text(text) == reader
  expect answer_line(edition) == answer_by_hand(text)
  expect printed(text) == text
  true
}

test "a reader finds the same puzzle in a draft as in its text, and agrees with its key or its error" {
  size = each(3..=6)
  var rng = random.new(each(0..4)), printed_count = 0
  for _ in 0..100 {
    if check_draft(random_draft(edit rng, size)) { printed_count += 1 }
  }

  expect printed_count >= 10
}
