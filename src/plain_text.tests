import ./edition { Recipe, Seed, make_edition }
import ./reader { Objection, answer_by_hand, check_text }
import ./samples { recipes_of_every_size }

fn check_edition(recipe: Recipe) {
  edition = make_edition(recipe)
  text = plain_text(edition)
  reader = check_text(text)
  expect reader.names.size == recipe.suspect_count and reader.liar_count == recipe.liar_count
  expect answer_line(edition) == answer_by_hand(text)
}

test "a reader agrees with the key, at every size" { check_edition(each(recipes_of_every_size())) }

test "those keys give each kind of reason" {
  keys = recipes_of_every_size().map(recipe => plain_text(make_edition(recipe))).join("")
  reasons = [
    "’s statement holds, so",
    "’s statement fails",
    "both parts of",
    "“and” fails",
    "statement holds, which is enough",
    "neither part of",
    "just one part of",
    "“not both” fails",
    "doesn’t apply",
    "“then” holds",
    "“then” fails",
    "no more liars",
    "left to lie, so",
    "left to lie, and",
    "nobody is left",
    "there would be",
    "couldn’t be lying",
    "couldn’t be telling the truth",
  ]

  expect reasons.filter(reason => not keys.contains(reason)) == []
}

test "a reader agrees with the key, whatever the seed" (seed: Seed) {
  check_edition(Recipe { seed, suspect_count: 4, liar_count: 2 })
}

test "a reader agrees with the keys that leave some liars unsettled" {
  recipes = List
    .filled_by(300, seed => Recipe { seed, suspect_count: 4, liar_count: 2 })
    .filter(recipe => plain_text(make_edition(recipe)).contains("don’t settle"))

  expect not recipes.is_empty()
  for recipe in recipes { check_edition(recipe) }
}

test "a reader agrees with the rarer ways to leave liars unsettled" {
  (seed, suspect_count, liar_count, remark) = each(
    (11, 3, 2, "exactly one is"),
    (157, 6, 3, "exactly one is"),
    (408, 5, 3, "exactly two are"),
    (50, 6, 3, "exactly two are"),
    (130, 6, 4, "exactly two are"),
  )

  recipe = Recipe { seed, suspect_count, liar_count }
  expect plain_text(make_edition(recipe)).contains("{remark} lying, but")
  check_edition(recipe)
}

// In case 31-4-2, Abe lies, and so does either Bilal or Delia.
test "the one-line answer accuses nobody who's unsettled, and still has the rule's count" {
  expect answer_line(make_edition(Recipe { seed: 31, suspect_count: 4, liar_count: 2 }))
    == "Case 31-4-2: Chen ate the cake. "
      + "The two liars included Abe, but the clues don’t settle who else lied.\n"
}

// Has the reader check a case with a misprint in it.
fn check_misprinted(seed: Seed, right: Str, wrong: Str) {
  text = plain_text(make_edition(Recipe { seed, suspect_count: 4, liar_count: 2 }))
  expect text.contains(right)
  _ = check_text(text.replace(right, wrong))
}

test "a reader objects to a wrong rule, heading, premise, finding or answer" {
  (right, wrong) = each(
    ("two of the four", "two of the five"),
    (", but not both.", "."),
    ("Suppose Aiko", "Suppose Ben"),
    ("That leaves Ben", "That leaves Aiko"),
    ("With Caleb guilty", "With Caleb not guilty"),
    ("With Ben and Delia innocent", "With Ben innocent"),
    ("so Delia would be lying", "so Delia is lying"),
    ("so Ben and Caleb would be", "so Ben and Caleb are"),
    ("But Ben couldn’t be telling the truth", "But Ben couldn’t be lying"),
    ("\nBen ate the cake.", "\nAiko ate the cake."),
    ("Aiko and Caleb are lying.", "Aiko is lying."),
  )

  expect check_misprinted(1, right, wrong) fails Objection { .. }
}

test "a reader objects to the wrong names or count among the unsettled" {
  wrong = each("Of Abe and Delia, exactly one is", "Of Bilal and Delia, exactly two are")
  expect check_misprinted(31, "Of Bilal and Delia, exactly one is", wrong) fails Objection { .. }
}

test "a reader objects to a key that promises too many of the liars, or too few" {
  expect check_misprinted(31, "Now some of the liars", "Now the liars") fails Objection { .. }
  expect check_misprinted(1, "Now the liars", "Now some of the liars") fails Objection { .. }
}

test "a reader objects to a wrong reason for a right finding" {
  (right, wrong) = each(
    ("both parts of Caleb’s “and” hold", "one part of Caleb’s “and” fails"),
    ("Delia’s statement fails", "Delia’s statement holds"),
    ("Aiko’s “not both” fails", "neither part of Aiko’s statement holds"),
    (
      "just one part of Aiko’s statement holds",
      "one part of Aiko’s statement holds, which is enough",
    ),
    ("Ben’s “then” holds, which is enough", "Ben’s “if” doesn’t apply, which counts as true"),
    ("Ben’s “if” applies but its “then” fails", "Ben’s “then” holds, which is enough"),
    ("the rule allows no more liars", "only two are left to lie"),
    ("only one is left to lie", "nobody is left to lie"),
    ("only one is left to lie", "there would be three liars"),
    ("the rule says exactly two", "the rule says exactly three"),
  )

  expect check_misprinted(1, right, wrong) fails Objection { .. }
}
