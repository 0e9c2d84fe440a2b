// Puts a puzzle into English. Nothing here knows the answer.
import ./puzzle { Fact, LiarCount, Puzzle, Statement, Suspect, SuspectCount }
import ./story { Story }

pub const title = "Which Suspect Is Lying?"
pub const question = "Who ate the cake, and who must be lying?"

const number_words: List<Text> = ["none", "one", "two", "three", "four", "five", "six"]

pub fn number_word(number: Int) -> Str { number_words[number] }

pub fn is_or_are(count: Int) -> Str {
  if count == 1 { "is" } else { "are" }
}

pub fn rule(puzzle: Puzzle) -> Text { rule_for(puzzle.size(), puzzle.liar_count) }

pub fn rule_for(suspect_count: SuspectCount, liar_count: LiarCount) -> Text {
  liars = "{number_word(liar_count)} of the {number_word(suspect_count)}"
  "Exactly one suspect ate the cake. Exactly {liars} {is_or_are(liar_count)} lying."
}

// The story, the rule and the statements. A draft's case number is worked out from these words.
pub fn case_text(story: Story, puzzle: Puzzle) -> Text {
  speeches = puzzle.suspects().map(speaker => {
    said = speech(story, speaker, puzzle.statements[speaker])
    "{story.people[speaker].name}: “{said}”"
  })

  "{story.opening}\n\n{rule(puzzle)}\n\n{speeches.join("\n")}"
}

// Settles what readers would otherwise write in about.
pub fn small_print(puzzle: Puzzle) -> List<Text> {
  var notes: List<Text> = [
    "A liar’s statement is false, taken as a whole. Everyone else’s is true. The culprit needn’t be a liar.",
  ]

  if puzzle.statements.any(statement => statement is :joined(_, :both, _)) {
    notes.push("An “and” is false as soon as one of its parts is false.")
  }

  if puzzle.statements.any(statement => statement is :joined(_, :if_then, _)) {
    notes.push("An “if” is false only when its first part is true and its second part is false.")
  }

  notes
}

pub fn speech(story: Story, speaker: Suspect, statement: Statement) -> Text {
  // An "or" always ends by saying whether both parts may be true.
  claim if statement is :joined(_, :one_or_both, _) { result.ends_with(", or both.") }
  claim if statement is :joined(_, :one_not_both, _) { result.ends_with(", but not both.") }

  match statement {
    :plain(fact) => "{clause(story, speaker, fact, "the cake")}."
    :joined(first, connective, second) => {
      a = clause(story, speaker, first, "the cake")
      b = clause(
        story,
        speaker,
        second,
        if first.quality.is_about_honesty { "the cake" } else { "it" },
      )
      match connective {
        :both => "{a}, and {b}."
        :one_or_both => "Either {a} or {b}, or both."
        :one_not_both => "Either {a} or {b}, but not both."
        :if_then => "If {a}, then {b}."
      }
    }
  }
}

fn clause(story: Story, speaker: Suspect, fact: Fact, cake: Str) -> Text {
  (who, verb) = if fact.about == speaker {
    ("I", "am")
  } else {
    (story.people[fact.about].name, "is")
  }

  match fact.quality {
    :guilty => "{who} ate {cake}"
    :innocent => "{who} didn’t eat {cake}"
    :lying => "{who} {verb} lying"
    :truthful => "{who} {verb} telling the truth"
  }
}
