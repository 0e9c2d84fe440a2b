// Reads a statement in the forms that `wording` prints.
import unicode
import ./puzzle { Connective, Fact, Quality, Statement, Suspect, max_suspects }

pub type Misstatement =
  | unknown_form
  | bare_or
  | stranger(name: Text)
  | own_honesty
  | same_suspect_twice

pub fn Misstatement.message(self) -> Text {
  match self {
    :unknown_form =>
      "a statement has to be “A.”, “A, and B.”, “If A, then B.”, “Either A or B, or both.” or "
        + "“Either A or B, but not both.”, where A and B say that someone “ate the cake”, "
        + "“didn’t eat the cake”, “is lying” or “is telling the truth”"
    :bare_or =>
      "an “or” has to be written “Either A or B, or both.” or “Either A or B, but not both.”"
    :stranger(name) => "“{name}” isn’t one of the suspects"
    :own_honesty => "a statement can’t speak of its speaker’s honesty"
    :same_suspect_twice => "a statement can’t speak of one suspect twice"
  }
}

// Whether an accent is a separate character makes no difference to a name.
pub fn is_same_name(one: Str, other: Str) -> Bool { unicode.nfd(one) == unicode.nfd(other) }

// `words` has no quotation marks around it.
pub fn parse_statement(words: Str, speaker: Suspect, names: [Text]) -> Statement {
  require speaker < names.size <= max_suspects
  claim if succeeds {
    every fact in result.parts() {
      fact.about < names.size and not (fact.about == speaker and fact.quality.is_about_honesty)
    }
  }

  claim if succeeds and result is :joined(first, _, second) { first.about != second.about }

  statement = parse_form(words.replace("'", "’"), speaker, names)
  if statement.parts().any(fact => fact.about == speaker and fact.quality.is_about_honesty) {
    fail Misstatement.own_honesty
  }

  if statement is :joined(first, _, second) and first.about == second.about {
    fail Misstatement.same_suspect_twice
  }

  statement
}

// The words before, between and after a statement's two parts.
table frame(connective: Connective) -> (Str, Str, Str) {
  :both         => ("", ", and ", ".")
  :one_or_both  => ("Either ", " or ", ", or both.")
  :one_not_both => ("Either ", " or ", ", but not both.")
  :if_then      => ("If ", ", then ", ".")
}

fn parse_form(words: Str, speaker: Suspect, names: [Text]) -> Statement {
  for connective in Connective.all {
    (start, joint, end) = frame(connective)
    rest = words.strip_prefix(start) else continue
    middle = rest.strip_suffix(end) else continue
    (first, some(second)) = middle.cut_text(joint) else continue
    return :joined(
      parse_fact(first, speaker, names),
      connective,
      parse_fact(second, speaker, names),
    )
  }

  fact = parse_fact(words.trim_suffix("."), speaker, names)
  if not words.ends_with(".") { fail Misstatement.unknown_form }

  :plain(fact)
}

fn parse_fact(clause: Str, speaker: Suspect, names: [Text]) -> Fact {
  if clause.contains(" or ") { fail Misstatement.bare_or }

  (subject, some(predicate)) = clause.cut(' ') else fail Misstatement.unknown_form
  quality: Quality = match predicate {
    "ate the cake" | "ate it" => :guilty
    "didn’t eat the cake" | "didn’t eat it" => :innocent
    "is lying" => :lying
    "is telling the truth" => :truthful
    "am lying" | "am telling the truth" if subject == "I" => fail Misstatement.own_honesty
    else => fail Misstatement.unknown_form
  }

  if subject == "I" { return Fact { about: speaker, quality } }

  about =
    names.find_where(name => is_same_name(name, subject)) else fail Misstatement.stranger(subject)
  Fact { about, quality }
}
