// Writes an edition as plain text, for pasting into a column.
import ./edition { Edition }
import ./puzzle { Account }
import ./reasoning { culprit_sentence, liars_sentence, reasoning }
import ./wording

// A form feed starts a new page, which keeps the key away from the puzzle in print.
pub fn plain_text(edition: Edition) -> Text {
  "{puzzle_text(edition)}\n\u{c}\n{key_text(edition)}\n"
}

// The key in one line, without its reasoning.
pub fn answer_line(edition: Edition) -> Text {
  // It opens with the case number, and with the only suspect who can be guilty.
  claim every account: Account {
    if edition.key.puzzle().allows(account) {
      result.starts_with(
        "Case {edition.case_number}: {edition.story.people[account.culprit].name} ate the cake. "
      )
    }
  }

  // It's one line, unless a name or the case number has a line break in it.
  claim if not edition.case_number.has('\n')
      and every person in edition.story.people { not person.name.has('\n') } {
    result.ends_with("\n") and not result.bytes[..result.size - 1].has('\n')
  }

  culprit = culprit_sentence(edition.key, edition.story)
  liars = liars_sentence(edition.key, edition.story)
  "Case {edition.case_number}: {culprit} {liars}\n"
}

fn puzzle_text(edition: Edition) -> Text {
  puzzle = edition.key.puzzle()
  paragraphs: List<Text> = [
    "{wording.title} Case {edition.case_number}",
    wording.case_text(edition.story, puzzle),
    wording.question,
    wording.small_print(puzzle).join("\n"),
  ]

  paragraphs.join("\n\n")
}

fn key_text(edition: Edition) -> Text {
  explained = reasoning(edition.key, edition.story)
  var paragraphs: List<Text> = ["The key to case {edition.case_number}"]
  for section in explained.eliminations + [explained.closing] {
    var paragraph = "{section.heading}. {section.premise}"
    for at, step in section.steps { paragraph.add("\n  {at + 1}. {step}") }
    paragraphs.push(paragraph)
  }

  paragraphs.push(explained.answer.join(" "))
  paragraphs.join("\n\n")
}
