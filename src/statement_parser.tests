import ./samples { ada, ben, cleo, guilty, innocent, lying, sample_story }
import ./wording { speech }

fn from_ada(words: Str) -> Statement { parse_statement(words, ada, ["Ada", "Ben", "Zoë"]) }

fn statements_allowed(speaker: Suspect) -> List<Statement> {
  facts = List
    .filled_by(max_suspects, about => about)
    .flat_map(about => Quality.all.map(quality => Fact { about, quality }))
    .filter(fact => fact.about != speaker or fact.quality is :guilty | :innocent)
  var statements = facts.map(fact => Statement.plain(fact))
  for first in facts {
    for second in facts.filter(fact => fact.about != first.about) {
      statements.append(
        Connective.all.map(connective => Statement.joined(first, connective, second))
      )
    }
  }

  statements
}

test "every statement that's allowed reads back as it was printed, even with confusing names" {
  names: List<Text> = ["If", "Either", "Or", "It", "Al", "Alí"]
  var story = sample_story()
  for at, name in names { story.people[at].name = name }

  speaker = each(0..max_suspects)
  for statement in statements_allowed(speaker) {
    expect parse_statement(speech(story, speaker, statement), speaker, names) == statement
  }
}

test "either apostrophe will do, as will it or the cake, and the speaker's own name" {
  first = "{each("I", "Ada")} didn{each("'", "’")}t eat {each("it", "the cake")}"
  expect from_ada("If {first}, then Ben ate {each("it", "the cake")}.")
    == :joined(innocent(ada), :if_then, guilty(ben))
}

expect from_ada("Zoe\u{308} is lying.") == :plain(lying(cleo))

test "an or that leaves it open whether both parts may be true is refused" {
  words = each(
    "Either Ben is lying or Zoë ate it.",
    "Either Ben is lying, or Zoë ate it.",
    "Ben is lying or Zoë ate it",
    "Ben or Zoë ate it.",
    "If Ben is lying, then I ate it or Zoë ate it.",
  )

  expect from_ada(words) fails :bare_or
}

test "nobody speaks of their own honesty" {
  words = each(
    "I am lying.",
    "I am telling the truth.",
    "Ada is lying.",
    "Ben ate it, and Ada is telling the truth.",
  )
  expect from_ada(words) fails :own_honesty
}

test "nobody speaks of one suspect twice" {
  words = each(
    "Ben ate it, and Ben is lying.",
    "If I ate it, then Ada ate it.",
    "Zoë ate it, and Zoe\u{308} is lying.",
  )
  expect from_ada(words) fails :same_suspect_twice
}

expect from_ada("Zoe is lying.") fails :stranger("Zoe")

test "nothing else is guessed at" {
  words = each(
    "",
    ".",
    "Ben ate it",
    "Ben ate it?",
    "Ben ate it..",
    "Ben isn’t lying.",
    "Ben ate it. Zoë is lying.",
    "Ben ate it, but not both.",
    "If Ben ate it, and Zoë is lying.",
    "Ben ate it, and Zoë is lying, and I didn’t eat it.",
  )

  expect from_ada(words) fails :unknown_form
}
