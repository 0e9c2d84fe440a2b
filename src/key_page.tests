import ./edition { Recipe, Seed, make_edition }

fn type_size(recipe: Recipe) -> Int {
  week = make_edition(recipe)
  fitted_column(week.key, week.story, week.looks, reasoning(week.key, week.story)).size
}

test "the usual key is in comfortable type" (seed: Seed) {
  expect type_size(Recipe { seed, suspect_count: 4, liar_count: 2 }) >= 13
}

test "the longest keys are still legible" {
  expect type_size(Recipe { seed: each(0..20), suspect_count: 6, liar_count: each(1..6) }) >= 10
}
