import ./edition { Recipe, Seed, make_edition }

test "a statement is whole, and takes at most two lines of its bubble" (seed: Seed) {
  week = make_edition(Recipe { seed, suspect_count: 6, liar_count: 3 })
  for speaker, statement in week.key.puzzle().statements {
    said = wording.speech(week.story, speaker, statement)
    rows = balanced_rows(Style { size: 22 }, said, bubble_text_width)
    expect rows.size <= 2 and rows.join(" ") == said
  }
}

test "the culprit looks like everyone else" (seed: Seed) {
  week = make_edition(Recipe { seed, suspect_count: 4, liar_count: 2 })
  expect not week.puzzle_svg().contains("frosting")
}

// Draws a page of six suspects, with this story, and this name for the first.
fn page_with(words: Str, name: Str) -> Text {
  var week = make_edition(Recipe { seed: 1, suspect_count: 6, liar_count: 3 })
  week.story.opening = words
  week.story.people[0].name = name
  week.puzzle_svg()
}

test "a long story or name is set in smaller type, until that would be too small" {
  sentence = "By noon, only the plate was left. "
  expect page_with(sentence.repeat(15), "Mohammadou").contains(">Mohammadou<")
  expect page_with(sentence.repeat(25), "Al") fails Misfit { what: "the story" }
  expect page_with("m".repeat(70), "Al") fails Misfit { what: "the story" }
  expect page_with(sentence, "WWWWWWWWWWWW") fails Misfit { what: "the name WWWWWWWWWWWW" }
}

expect page_with("Gone\u{1b}.", "Al") fails Misfit { what: "the story’s control character U+001B" }
