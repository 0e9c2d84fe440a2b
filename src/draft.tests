import ./edition { Seed, draft_edition, make_edition }
import ./plain_text { plain_text }
import ./samples { case_number_in, draft_of_three, guilty, innocent, lying, recipes_of_every_size }

const sample: List<Text> = [
  "The cake was meant for Tom's last day.",
  "Exactly one suspect ate the cake. Exactly one of the three is lying.",
  "Priya (she): If Tom is lying, then Zoë ate the cake.",
  "Tom (he): I didn't eat it.",
  "Zoë: ?",
]

fn sample_draft() -> Draft { parse_draft(sample.join("\n")) }

fn with_line(number: Int, words: Str) -> Draft {
  var lines = copy sample
  lines[number - 1] = words
  parse_draft(lines.join("\n"))
}

// Returns the error for the sample with one of its lines replaced.
fn error_with(number: Int, words: Str) -> Text {
  _ = with_line(number, words) catch mistake { return mistake.message() }
  "accepted"
}

test "reads the story, the rule, the cast in order and what they say" {
  expect sample_draft() == Draft {
    story: Story {
      opening: "The cake was meant for Tom's last day.",
      people: [
        Person { name: "Priya", gender: :woman },
        Person { name: "Tom", gender: :man },
        Person { name: "Zoë", gender: none },
      ],
    },
    statements: [:joined(lying(1), :if_then, guilty(2)), :plain(innocent(1)), none],
    liar_count: 1,
  }
}

test "ignores a title, blank lines, space around lines and everything from the question on" {
  start = each("", "\u{feff}", "\n{title}\n", "\u{feff}{title} Case 1-4-2\r\n")
  gap = each("\n", "\r\n", " \t\n\u{c}\n\u{a0} ")
  end = each("", "\n", "\n{question}\nDev: ?", " {question} Anything.")
  expect parse_draft(start + sample.join(gap) + end) == sample_draft()
}

test "quotation marks are optional, and may be straight" {
  said = "{each("“", "\"")}I didn't eat it.{each("”", "\"")}"
  expect with_line(4, "Tom (he): {said}") == sample_draft()
}

test "a quotation mark at one end alone is the mistake, whatever the statement says" {
  said = each(
    "",
    "?",
    "I didn't eat it.",
    "Either Priya ate it or Zoë is lying, or both.",
    "Priya ate it or Zoë is lying.",
    "Priya “ate” it.",
    "Dev ate it.",
    "I am lying.",
    "Zoë ate it, and Zoë is lying.",
  )

  mark = each("\"", "“", "”")
  expect error_with(4, "Tom: {each(mark + said, said + mark)}")
    == "line 4: a statement needs a quotation mark at both ends or at neither"

  // Either way of mending it leaves just the statement's own mistake, if it has one.
  expect error_with(4, "Tom: “{said}”") == error_with(4, "Tom: {said}")
  expect not error_with(4, "Tom: {said}").contains("quotation mark")
}

test "a story's lines are joined, and kept whatever they look like" {
  first = each("{title} Nobody knew.", "{title} Case closed, they said.", "Tom: I ate it.")
  second = each(title, "Exactly one suspect ate the cake.", "?")
  expect with_line(1, "{first} \n\n  {second}").story.opening == "{first} {second}"
}

test "a name is 2 to 12 Latin letters, and starts with a capital" {
  good = ["Al", "Éa", "Łukasz", "McKay", "Nguyễn", "Maximilianus", "Maximilianu\u{308}s", "Ọ̀ṣun"]
  bad = [
    "",
    "I",
    "E\u{301}",
    "tom",
    "éa",
    "Maximilianuss",
    "Jo Ann",
    "Jo-Ann",
    "O’Neil",
    "R2",
    "Иван",
    "Tоm",
    "\u{301}Al",
    "To\u{34f}m",
    "Ⅷx",
  ]
  expect good.filter(name => not is_name(name)) == []
  expect bad.filter(name => is_name(name)) == []
}

test "a mistake in one line gives its number, and says what's wrong" {
  (number, words, problem) = each(
    (
      2,
      "Exactly one suspect ate the cake. Exactly three of the three are lying.",
      "the rule needs",
    ),
    (2, "Exactly one suspect ate the cake. Exactly one of the seven is lying.", "the rule needs"),
    (2, "Exactly one suspect ate the cake. Exactly one of the three are lying.", "the rule needs"),
    (2, "Exactly one of the three is lying.", "the rule needs"),
    (3, "priya: ?", "a name has to be"),
    (3, "Priya (they): ?", "only “(she)” or “(he)”"),
    (3, "Priya says that Tom ate it.", "a suspect’s line needs"),
    (3, "Priya:", "a statement has to be"),
    (3, "Priya: Tom ate it.”", "a statement needs a quotation mark"),
    (4, "Tom: Dev ate it.", "“Dev” isn’t one of the suspects"),
    (4, "Tom: Tom is lying.", "a statement can’t speak of its speaker’s honesty"),
    (4, "Tom: I ate it, and Tom ate it.", "a statement can’t speak of one suspect twice"),
    (5, "Tom (she): ?", "two suspects have the name Tom"),
  )

  expect error_with(number, words).starts_with("line {number}: {problem}")
  expect error_with(number, "\n \n{words}").starts_with("line {number + 2}: {problem}")
}

test error_with {
  1, ""               => "the story is missing; it goes before the rule"
  5, ""               => "the rule counts three suspects, but the draft has two"
  5, "Zoë: ?\nDev: ?" => "line 6: the rule counts three suspects, so this line is one too many"
  4, "Zoe\u{308}: ?"  => "line 5: two suspects have the name Zoë"
}

expect error_with(2, "").starts_with("the rule is missing")
expect parse_draft("") fails Mistake { line_number: none, .. }
expect parse_draft([10, 0xeb]) fails Mistake { line_number: some(2), .. }

test "a story that couldn't be read back is refused" {
  expect error_with(1, sample[1].replace(". ", ".\n")) == "the story can’t be just a rule"
  expect error_with(1, "So: Who ate the cake,\nand who must be lying?")
    .starts_with("the story can’t ask")
}

// None of these is a correct rule, but some are attempts at one.
table NotARule   | words: Str                             | is_attempt: Bool {
  culprit_half   | "Exactly one suspect ate the cake."    | true
  liars_half     | "  exactly one of the three is lying." | true
  capitals       | "EXACTLY two suspects."                | true
  no_spaces      | "Exactly:one-suspect"                  | true
  other_subject  | "Exactly at noon, the cake was gone."  | false
  liars_story    | "Nobody knows exactly who is lying."   | false
  suspects_story | "It’s gone. Exactly one suspect knows why." | false
  inexact        | "One suspect ate the cake. One of the three is lying." | false
  speech         | "Tom: Exactly one of us is lying."     | false
  blank          | ""                                     | false
}

test "with no correct rule, the last attempt is named, or else the rule is missing" (
  lines: List<NotARule>,
) {
  // Nothing after the closing question is part of the draft.
  end = each("", "\n{question}\n{NotARule.culprit_half.words}")
  error = error_with(2, lines.map(line => line.words).join("\n") + end)
  expect error.starts_with(match lines.find_last_where(line => line.is_attempt) {
    some(at) => "line {at + 2}: the rule needs"
    none => "the rule is missing"
  })
}

test "the first line that asks the question before the rule is named" (
  above: List<NotARule>,
  below: List<NotARule>,
) {
  set_time_limit(120s)

  asking = each(question, "So: {question} Read on.", "{title} {question}", "{sample[1]} {question}")
  lines = above.map(line => "{line.words}") + [asking] + below.map(line => "{line.words}")
  start = each("", "\u{feff}") + lines.join("\r\n") + each("", "\n{question}")
  expect parse_draft("{start}\n  {sample[1..].join("\r\n")}\n{question}") fails Mistake {
    line_number: some(above.size + 1),
    problem: "the story can’t ask “{question}”, since that ends a draft",
  }
}

test "whatever follows a finished draft's question is ignored, even another draft" (
  rest: List<u8>,
) {
  draft = "{sample.join("\n")}\n{question}"
  expect parse_draft(concat([draft, rest, "\nAnother story.\n", draft])) == sample_draft()
}

test "a question before the rule is reported before a line that isn't UTF-8, and that before the rest" {
  rest = "\n{sample[1..].join("\n")}"
  expect parse_draft(concat([[0xeb], "\n{question}", rest])) fails Mistake {
    line_number: some(2),
    problem: "the story can’t ask “{question}”, since that ends a draft",
  }

  expect parse_draft(concat(["Gone.\n", [0xeb], " {question}"])) fails Mistake {
    line_number: some(2),
    problem: "this isn’t UTF-8",
  }

  expect parse_draft(concat([
    "Who ate the cake,\nand who must be lying?",
    rest,
    "\n",
    [0xeb],
    "\n",
    [0xeb],
  ])) fails Mistake { line_number: some(7), problem: "this isn’t UTF-8" }
}

test "a rule on the question's own line is cut off with it, or left with no suspects" {
  expect error_with(2, "{question} {sample[1]}").starts_with("the rule is missing")
  expect error_with(2, "{sample[1]} {question}")
    == "the rule counts three suspects, but the draft has none"
}

test "a quotation mark that curls the wrong way encloses nothing, even with one at the other end" {
  mark = each("\"", "“", "”")
  expect error_with(4, "Tom: {each("”?{mark}", "{mark}?“")}")
    .starts_with("line 4: a statement has to be")
}

expect error_with(2, sample[1].upper_ascii()).starts_with("the rule is missing")

// Returns what --text prints for a draft.
pub fn printed(draft: Str, seed: Seed = 0) -> Text {
  plain_text(draft_edition(parse_draft(draft), seed))
}

test "a case reads back as itself, with a new number that it then keeps" {
  recipe = each(recipes_of_every_size())
  text = plain_text(make_edition(recipe))
  again = printed(text)
  number = case_number_in(again)
  expect number.starts_with("own-") and number.size == 12
  expect again == text.replace(recipe.case_number(), number)
  expect printed(again) == again
}

const confusing_names = "If: ?\nZoe\u{308} (she): ?\nNAME: ?"

test "any story that's accepted reads back" (choices: List<u8>, words: Text) {
  pieces: List<Text> = [
    words,
    " ",
    "\n",
    "\r",
    "\u{c}",
    "\u{feff}",
    "\u{a0}",
    title,
    " Case 1",
    "Who ate the cake,",
    "and who must be lying?",
    "Exactly one suspect ate the cake.",
    "Exactly one of the three is lying.",
  ]

  story = choices.map(choice => pieces[Int(choice) % pieces.size]).join(each("", "\n"))
  draft = parse_draft(draft_of_three(confusing_names, story)) catch _ { return }
  text = plain_text(draft_edition(draft, 0))
  expect printed(text, 1) == text
}

// A line is a title just if both its start and its end suit one.
table LineStart | words: Str                            | suits_title: Bool {
  digit         | "Which Suspect Is Lying? Case 0"      | true
  own           | "Which Suspect Is Lying? Case own-"   | true
  word          | "Which Suspect Is Lying? Case closed" | false
  owner         | "Which Suspect Is Lying? Case owner"  | false
  capital       | "Which Suspect Is Lying? Case Own-"   | false
  sign          | "Which Suspect Is Lying? Case #9"     | false
  no_case       | "Which Suspect Is Lying? 9"           | false
  no_title      | "Case 9"                              | false
  half_a_rule   | "Exactly one suspect ate the cake."   | false
  speech        | "Tom: I ate it."                      | false
}

table LineEnd     | words: Str    | suits_title: Bool {
  bare            | ""            | true
  numbers         | "-4-2"        | true
  letters         | "b6db."       | true
  space           | " again"      | false
  tab             | "\tagain"     | false
  no_break_space  | "\u{a0}again" | false
  carriage_return | "\ragain"     | false
}

test "every line before the rule is in the printed story, but for blank lines and a title" (
  later: List<(LineStart, LineEnd)>,
) {
  (start, end) = (each(LineStart.all), each(LineEnd.all))
  lines = [start.words + end.words] + later.map(line => line.0.words + line.1.words) + ["Gone."]
  story = if start.suits_title and end.suits_title { lines[1..] } else { lines[..] }
  draft = draft_of_three(confusing_names, "\n" + lines.join("\n \n"))
  expect printed(draft).lines()[2] == story.join(" ")
}
