// Reads a columnist's draft: a story, the rule, and a line for each suspect.
import unicode
import ./puzzle { LiarCount, Statement, Suspect, SuspectCount, max_suspects, min_suspects }
import ./statement_parser { is_same_name, parse_statement }
import ./story { Gender, Person, Story }
import ./wording { number_word, question, rule_for, title }

// A statement is none if it's the program's to write.
pub data Draft { story: Story, statements: List<Statement?>, liar_count: LiarCount }
  where min_suspects <= statements.size <= max_suspects,
    liar_count < statements.size,
    story.people.size == statements.size

// It has a line number if one line is at fault.
pub data Mistake { line_number: Int? = none, problem: Text }

pub fn Mistake.message(self) -> Text {
  if @line_number is some(number) { "line {number}: {@problem}" } else { @problem }
}

// Its words have no space around them, and its number counts every line from 1.
type Line { number: Int, words: Str }

fn Line.mistake(self, problem: Str) -> Mistake { Mistake { line_number: @number, problem } }

// Only one mistake is reported, which is the first that these steps come to.
pub fn parse_draft(file: [u8]) -> Draft {
  outline = find_outline(file.strip_prefix("\u{feff}") else file)
  people = parse_cast(outline.lineup, outline.rule.suspect_count)

  names = people.map(person => person.name)
  var statements = List<Statement?>()
  for speaker, line in outline.lineup { statements.push(parse_speech(line, speaker, names)) }

  Draft {
    story: Story { people, opening: outline.opening },
    statements,
    liar_count: outline.rule.liar_count,
  }
}

// A draft whose suspects' lines haven't been read yet.
type Outline { opening: Text, rule: Rule, lineup: List<Line> }

// The closing question ends a draft, even in the middle of a line, so the story can't ask it.
fn find_outline(file: [u8]) -> Outline {
  asks_too_soon = "the story can’t ask “{question}”, since that ends a draft"
  (before, after) = file.cut_bytes(question)
  draft = read_passage(before)

  // If the first correct rule comes after the question, the story must have asked it. A rule has a
  // line to itself, so what's beside the question doesn't count.
  if after is some(rest)
      and not draft.has_rule(except_line: draft.line_count)
      and read_passage(rest).has_rule(except_line: 1) {
    fail Mistake { line_number: draft.line_count, problem: asks_too_soon }
  }

  if draft.first_not_utf8 is some(line_number) {
    fail Mistake { line_number, problem: "this isn’t UTF-8" }
  }

  lines = without_title(draft.lines)
  (rule_at, rule) = find_rule(lines)
  opening = parse_story(lines[..rule_at])

  // Joining the story's lines may have put the question together.
  if opening.contains(question) { fail Mistake { problem: asks_too_soon } }

  Outline { opening, rule, lineup: lines[rule_at + 1..] }
}

// A stretch of the file. `lines` leaves out those that are blank or aren't UTF-8.
type Passage { lines: List<Line> = [], line_count: Int = 0, first_not_utf8: Int? = none }

fn read_passage(bytes: [u8]) -> Passage {
  var passage = Passage {}
  for line in bytes.split('\n') {
    passage.line_count += 1
    text = line.utf8() else {
      passage.first_not_utf8 = passage.first_not_utf8 else passage.line_count
      continue
    }

    words = unicode.trim(text)
    if not words.is_empty() {
      passage.lines.push(Line { number: passage.line_count, words })
    }
  }

  passage
}

fn Passage.has_rule(self, except_line: Int) -> Bool {
  @lines.any(line => line.number != except_line and rules.has(line.words))
}

fn without_title(lines: [Line]) -> [Line] {
  if lines.first() is some(first) and is_title(first.words) { lines[1..] } else { lines }
}

// A line that only begins like the title is part of the story.
fn is_title(words: Str) -> Bool {
  words == title or (words.strip_prefix("{title} Case ") is some(rest) and is_case_number(rest))
}

fn is_case_number(words: Str) -> Bool {
  (words.get(0) is some('0'..='9') or words.starts_with("own-"))
    and not words.chars.any(character => character.is_space())
}

type Rule { suspect_count: SuspectCount, liar_count: LiarCount }

// Each line of a long file may be looked up here, so the rules are worded just once.
const rules: Map<Text, Rule> = rules_by_their_words()

fn rules_by_their_words() -> Map<Text, Rule> {
  var found = Map<Text, Rule>()
  for suspect_count in min_suspects..=max_suspects {
    for liar_count in 1..suspect_count {
      found[rule_for(suspect_count, liar_count)] = Rule { suspect_count, liar_count }
    }
  }

  found
}

// Returns the rule's place among the lines, too.
fn find_rule(lines: [Line]) -> (Int, Rule) {
  for at, line in lines {
    if rules.get(line.words) is some(rule) { return (at, rule) }
  }

  advice = "has to be a line like “{rule_for(4, 2)}”"
  attempt = lines.last_where(line => looks_like_a_rule(line.words))
    else fail Mistake { problem: "the rule is missing; it {advice}" }
  fail attempt.mistake("the rule needs three to six suspects and fewer liars, and {advice}")
}

fn looks_like_a_rule(words: Str) -> Bool {
  words.lower_ascii().starts_with("exactly")
    and (words.contains("suspect") or words.contains("lying"))
}

fn parse_story(lines: [Line]) -> Text {
  if lines.is_empty() {
    fail Mistake { problem: "the story is missing; it goes before the rule" }
  }

  // The story is printed as one line, which has to be read back as a story.
  story = lines.map(line => line.words).join(" ")
  if rules.has(story) { fail Mistake { problem: "the story can’t be just a rule" } }

  story
}

fn parse_cast(lineup: [Line], count: SuspectCount) -> List<Person> {
  counted = "the rule counts {number_word(count)} suspects"
  var people = List<Person>()
  for line in lineup {
    if people.size == count { fail line.mistake("{counted}, so this line is one too many") }

    person = parse_person(line)
    if people.any(other => is_same_name(other.name, person.name)) {
      fail line.mistake("two suspects have the name {person.name}")
    }

    people.push(person)
  }

  if people.size < count {
    fail Mistake { problem: "{counted}, but the draft has {number_word(people.size)}" }
  }

  people
}

// Returns who speaks, and what they say.
fn Line.halves(self) -> (Str, Str) {
  (who, some(said)) =
    @words.cut(':') else fail @mistake("a suspect’s line needs a name, a colon and a statement")
  (unicode.trim(who), unicode.trim(said))
}

fn parse_person(line: Line) -> Person {
  (padded_name, mark) = line.halves().0.cut('(')
  name = unicode.trim(padded_name)
  if not is_name(name) {
    fail line.mistake("a name has to be 2 to 12 Latin letters, starting with a capital")
  }

  gender: Gender? = match mark {
    none => none
    some("she)") => :woman
    some("he)") => :man
    else => fail line.mistake("only “(she)” or “(he)” can follow a name")
  }

  Person { name, gender }
}

fn is_name(name: Str) -> Bool {
  initial = name.char_list().first() else return false
  letters = name.char_list().filter(letter => not is_accent(letter))
  unicode.category(initial) is :uppercase_letter | :titlecase_letter
    and 2 <= letters.size <= 12
    and letters.all(letter => unicode.is_letter(letter) and unicode.script(letter) == :latin)
}

// Reports whether it's an accent that's been typed apart from its letter.
fn is_accent(character: Char) -> Bool {
  character is '\u{300}'..='\u{36f}' and not unicode.is_default_ignorable(character)
}

fn parse_speech(line: Line, speaker: Suspect, names: [Text]) -> Statement? {
  words = unquoted(line.halves().1)
    else fail line.mistake("a statement needs a quotation mark at both ends or at neither")
  if words == "?" { return none }

  parse_statement(words, speaker, names) catch misstatement {
    fail line.mistake(misstatement.message())
  }
}

table QuotationMark | text: Str | can_open: Bool | can_close: Bool {
  straight          | "\""      | true           | true
  left              | "“"       | true           | false
  right             | "”"       | false          | true
}

// Returns none if just one end has a quotation mark, whichever way that curls.
fn unquoted(said: Str) -> Str? {
  first = QuotationMark.all.first_where(mark => said.starts_with(mark.text))
  rest = said.trim_prefix(first?.text else "")
  last = QuotationMark.all.first_where(mark => rest.ends_with(mark.text))
  match (first, last) {
    (some(_), none) | (none, some(_)) => none
    (some(start), some(end)) if start.can_open and end.can_close => rest.trim_suffix(end.text)

    // If there are two and one curls the wrong way, neither is missing, but they enclose nothing.
    (some(_), some(_)) | (none, none) => said
  }
}
