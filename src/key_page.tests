import ./draft { parse_draft }
import ./edition { Recipe, Seed, draft_edition, make_edition }

fn type_size(recipe: Recipe) -> Int {
  week = make_edition(recipe)
  fitted_column(week.key, week.story, week.looks, reasoning(week.key, week.story)).size
}

test "the usual key is in comfortable type" (seed: Seed) {
  expect type_size(Recipe { seed, suspect_count: 4, liar_count: 2 }) >= 13
}

test "the longest keys are still legible" {
  expect type_size(Recipe { seed: each(0..20), suspect_count: 6, liar_count: each(1..6) }) >= 10
}

// It has names of ten letters, and its key has all the 41 steps that one can have.
const longest_key: [u8] = embed "../test/draft-longest-key.txt"

test "the longest key fits with ordinary names of ten letters, but not with the widest" {
  var week = draft_edition(parse_draft(longest_key), 0)
  column = fitted_column(week.key, week.story, week.looks, reasoning(week.key, week.story))
  expect column.is_crowded and column.size == 10

  for edit person in week.story.people { person.name = "WWWWWWWWWWWW" }
  expect week.key_svg() fails Misfit { what: "the key" }
}
