import random { Rng }
import ./draft { parse_draft }
import ./edition { Recipe, Seed, UnsoundDraft, draft_edition, make_edition }
import ./reader { Objection, Reader, answer_by_hand, read_puzzle }
import ./samples { case_number_in, draft_of_three }
import ./story { pick }

fn check_text(text: Str) -> Reader {
  (puzzle_page, some(key_page)) = text.cut_text("\u{c}") else panic("there's no page break")
  reader = read_puzzle(puzzle_page)
  reader.check_key(key_page)
  reader
}

fn check_edition(recipe: Recipe) {
  edition = make_edition(recipe)
  text = plain_text(edition)
  reader = check_text(text)
  expect reader.names.size == recipe.suspect_count and reader.liar_count == recipe.liar_count
  expect answer_line(edition) == answer_by_hand(text)
}

fn recipes_of_every_size() -> List<Recipe> {
  var recipes = List<Recipe>()
  for suspect_count in 3..=6 {
    for liar_count in 1..suspect_count {
      for seed in 0..10 { recipes.push(Recipe { seed, suspect_count, liar_count }) }
    }
  }

  recipes
}

test "a reader agrees with the key, at every size" { check_edition(each(recipes_of_every_size())) }

test "those keys give each kind of reason" {
  keys = recipes_of_every_size().map(recipe => plain_text(make_edition(recipe))).join("")
  reasons = [
    "’s statement holds, so",
    "’s statement fails",
    "both parts of",
    "“and” fails",
    "statement holds, which is enough",
    "neither part of",
    "just one part of",
    "“not both” fails",
    "doesn’t apply",
    "“then” holds",
    "“then” fails",
    "no more liars",
    "left to lie, so",
    "left to lie, and",
    "nobody is left",
    "there would be",
    "couldn’t be lying",
    "couldn’t be telling the truth",
  ]

  expect reasons.filter(reason => not keys.contains(reason)) == []
}

test "a reader agrees with the key, whatever the seed" (seed: Seed) {
  check_edition(Recipe { seed, suspect_count: 4, liar_count: 2 })
}

test "a reader agrees with the keys that leave some liars unsettled" {
  recipes = List
    .filled_by(300, seed => Recipe { seed, suspect_count: 4, liar_count: 2 })
    .filter(recipe => plain_text(make_edition(recipe)).contains("don’t settle"))

  expect not recipes.is_empty()
  for recipe in recipes { check_edition(recipe) }
}

test "a reader agrees with the rarer ways to leave liars unsettled" {
  (seed, suspect_count, liar_count, remark) = each(
    (11, 3, 2, "exactly one is"),
    (157, 6, 3, "exactly one is"),
    (408, 5, 3, "exactly two are"),
    (50, 6, 3, "exactly two are"),
    (130, 6, 4, "exactly two are"),
  )

  recipe = Recipe { seed, suspect_count, liar_count }
  expect plain_text(make_edition(recipe)).contains("{remark} lying, but")
  check_edition(recipe)
}

// In case 31-4-2, Abe lies, and so does either Bilal or Delia.
test "the one-line answer accuses nobody who's unsettled, and still has the rule's count" {
  expect answer_line(make_edition(Recipe { seed: 31, suspect_count: 4, liar_count: 2 }))
    == "Case 31-4-2: Chen ate the cake. "
      + "The two liars included Abe, but the clues don’t settle who else lied.\n"
}

// Has the reader check a case with a misprint in it.
fn check_misprinted(seed: Seed, right: Str, wrong: Str) {
  text = plain_text(make_edition(Recipe { seed, suspect_count: 4, liar_count: 2 }))
  expect text.contains(right)
  _ = check_text(text.replace(right, wrong))
}

test "a reader objects to a wrong rule, heading, premise, finding or answer" {
  (right, wrong) = each(
    ("two of the four", "two of the five"),
    (", but not both.", "."),
    ("Suppose Aiko", "Suppose Ben"),
    ("That leaves Ben", "That leaves Aiko"),
    ("With Caleb guilty", "With Caleb not guilty"),
    ("With Ben and Delia innocent", "With Ben innocent"),
    ("so Delia would be lying", "so Delia is lying"),
    ("so Ben and Caleb would be", "so Ben and Caleb are"),
    ("But Ben couldn’t be telling the truth", "But Ben couldn’t be lying"),
    ("\nBen ate the cake.", "\nAiko ate the cake."),
    ("Aiko and Caleb are lying.", "Aiko is lying."),
  )

  expect check_misprinted(1, right, wrong) fails Objection { .. }
}

test "a reader objects to the wrong names or count among the unsettled" {
  wrong = each("Of Abe and Delia, exactly one is", "Of Bilal and Delia, exactly two are")
  expect check_misprinted(31, "Of Bilal and Delia, exactly one is", wrong) fails Objection { .. }
}

test "a reader objects to a key that promises too many of the liars, or too few" {
  expect check_misprinted(31, "Now some of the liars", "Now the liars") fails Objection { .. }
  expect check_misprinted(1, "Now the liars", "Now some of the liars") fails Objection { .. }
}

test "a reader objects to a wrong reason for a right finding" {
  (right, wrong) = each(
    ("both parts of Caleb’s “and” hold", "one part of Caleb’s “and” fails"),
    ("Delia’s statement fails", "Delia’s statement holds"),
    ("Aiko’s “not both” fails", "neither part of Aiko’s statement holds"),
    (
      "just one part of Aiko’s statement holds",
      "one part of Aiko’s statement holds, which is enough",
    ),
    ("Ben’s “then” holds, which is enough", "Ben’s “if” doesn’t apply, which counts as true"),
    ("Ben’s “if” applies but its “then” fails", "Ben’s “then” holds, which is enough"),
    ("the rule allows no more liars", "only two are left to lie"),
    ("only one is left to lie", "nobody is left to lie"),
    ("only one is left to lie", "there would be three liars"),
    ("the rule says exactly two", "the rule says exactly three"),
  )

  expect check_misprinted(1, right, wrong) fails Objection { .. }
}

fn printed(draft: Str, seed: Seed = 0) -> Text {
  plain_text(draft_edition(parse_draft(draft), seed))
}

test "a case reads back as itself, with a new number that it then keeps" {
  recipe = each(recipes_of_every_size())
  text = plain_text(make_edition(recipe))
  again = printed(text)
  number = case_number_in(again)
  expect number.starts_with("own-") and number.size == 12
  expect again == text.replace(recipe.case_number(), number)
  expect printed(again) == again
}

const confusing_names = "If: ?\nZoe\u{308} (she): ?\nNAME: ?"

test "any story that's accepted reads back" (choices: List<u8>, words: Text) {
  pieces: List<Text> = [
    words,
    " ",
    "\n",
    "\r",
    "\u{c}",
    "\u{feff}",
    "\u{a0}",
    wording.title,
    " Case 1",
    "Who ate the cake,",
    "and who must be lying?",
    "Exactly one suspect ate the cake.",
    "Exactly one of the three is lying.",
  ]

  story = choices.map(choice => pieces[Int(choice) % pieces.size]).join(each("", "\n"))
  draft = parse_draft(draft_of_three(confusing_names, story)) catch _ { return }
  text = plain_text(draft_edition(draft, 0))
  expect printed(text, 1) == text
}

// A line is a title just if both its start and its end suit one.
table LineStart | words: Str                            | suits_title: Bool {
  digit         | "Which Suspect Is Lying? Case 0"      | true
  own           | "Which Suspect Is Lying? Case own-"   | true
  word          | "Which Suspect Is Lying? Case closed" | false
  owner         | "Which Suspect Is Lying? Case owner"  | false
  capital       | "Which Suspect Is Lying? Case Own-"   | false
  sign          | "Which Suspect Is Lying? Case #9"     | false
  no_case       | "Which Suspect Is Lying? 9"           | false
  no_title      | "Case 9"                              | false
  half_a_rule   | "Exactly one suspect ate the cake."   | false
  speech        | "Tom: I ate it."                      | false
}

table LineEnd     | words: Str    | suits_title: Bool {
  bare            | ""            | true
  numbers         | "-4-2"        | true
  letters         | "b6db."       | true
  space           | " again"      | false
  tab             | "\tagain"     | false
  no_break_space  | "\u{a0}again" | false
  carriage_return | "\ragain"     | false
}

test "every line before the rule is in the printed story, but for blank lines and a title" (
  later: List<(LineStart, LineEnd)>,
) {
  (start, end) = (each(LineStart.all), each(LineEnd.all))
  lines = [start.words + end.words] + later.map(line => line.0.words + line.1.words) + ["Gone."]
  story = if start.suits_title and end.suits_title { lines[1..] } else { lines[..] }
  draft = draft_of_three(confusing_names, "\n" + lines.join("\n \n"))
  expect printed(draft).lines()[2] == story.join(" ")
}

// Has any statements that a draft may have, including those that the maker would never write.
fn random_draft(edit rng: Rng, size: Int) -> Text {
  names = rng.sample(["Zoë", "If", "Either", "Alexandria", "Al", "NAME"], size)
  var lines: List<Text> = ["It’s gone.", wording.rule_for(size, 1 + rng.below(size - 1))]
  predicates = ["ate it", "didn’t eat the cake", "is lying", "is telling the truth"]
  for speaker in names {
    parts = rng.sample(names, 2)
      .map(name => "{name} {predicates[rng.below(if name == speaker { 2 } else { 4 })]}")
    form = pick(edit rng, [
      "1.",
      "1, and 2.",
      "If 1, then 2.",
      "Either 1 or 2, or both.",
      "Either 1 or 2, but not both.",
    ])
    lines.push("{speaker}: “{form.replace("1", parts[0]).replace("2", parts[1])}”")
  }

  lines.join("\n")
}

// Returns whether the draft was printed.
fn check_draft(words: Str) -> Bool {
  reader = read_puzzle(words)
  draft = parse_draft(words)
  edition = draft_edition(draft, 0) catch UnsoundDraft(unsound) {
    expect unsound.message == (reader.dead_end() else "the key would need a second guess")
    return false
  }

  text = plain_text(edition)
  expect reader.dead_end() is none and check_text(text) == reader
  expect answer_line(edition) == answer_by_hand(text)
  expect printed(text) == text
  true
}

test "a reader finds the same puzzle in a draft as in its text, and agrees with its key or its error" {
  size = each(3..=6)
  var rng = random.new(each(0..4)), printed_count = 0
  for _ in 0..100 {
    if check_draft(random_draft(edit rng, size)) { printed_count += 1 }
  }

  expect printed_count >= 10
}
