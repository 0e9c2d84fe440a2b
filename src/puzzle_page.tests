import ./edition { Recipe, Seed, make_edition }

test "a statement is whole, and takes at most two lines of its bubble" (seed: Seed) {
  week = make_edition(Recipe { seed, suspect_count: 6, liar_count: 3 })
  for speaker, statement in week.key.puzzle().statements {
    said = wording.speech(week.story, speaker, statement)
    rows = balanced_rows(Style { size: 22 }, said, bubble_text_width)
    expect rows.size <= 2 and rows.join(" ") == said
  }
}

test "the culprit looks like everyone else" (seed: Seed) {
  week = make_edition(Recipe { seed, suspect_count: 4, liar_count: 2 })
  expect not week.puzzle_svg().contains("frosting")
}
