// A model of a careful reader, who solves the puzzle from its printed words alone and then checks
// the key. It's slow and obvious, and uses none of the program's logic.
import ./edition { Recipe, Seed, make_edition }

type Scenario { culprit: Text, liars: List<Text> }

type Reader { names: List<Text>, speeches: Map<Text, Text>, liar_count: Int }

fn read_puzzle(page: Str) -> Reader {
  var speeches = Map<Text, Text>()
  for line in page.lines() {
    if line.cut_text(": “") is (name, some(speech)) { speeches[name] = speech.trim_suffix(".”") }
  }

  counts = ["no", "one", "two", "three", "four", "five"]
  liar_count = counts.find_where(word => page.contains("Exactly {word} of the"))
    else panic("the page has no rule")

  Reader { names: speeches.keys(), speeches, liar_count }
}

fn is_true(words: Str, speaker: Str, scenario: Scenario) -> Bool {
  if words.cut_text(" or ") is (either, some(rest)) {
    (second, some(ending)) = rest.cut_text(", ") else panic("an unclear or: {words}")
    true_parts =
      [either.trim_prefix("Either "), second].count(part => is_true(part, speaker, scenario))
    return match ending {
      "or both" => true_parts >= 1
      "but not both" => true_parts == 1
      else => panic("an unclear or: {words}")
    }
  }

  if words.cut_text(", then ") is (condition, some(promise)) {
    return not is_true(condition.trim_prefix("If "), speaker, scenario)
      or is_true(promise, speaker, scenario)
  }

  if words.cut_text(", and ") is (first, some(second)) {
    return is_true(first, speaker, scenario) and is_true(second, speaker, scenario)
  }

  (subject, some(predicate)) = words.cut(' ') else panic("not a sentence: {words}")
  name = if subject == "I" { speaker } else { subject }
  match predicate {
    "ate the cake" | "ate it" => scenario.culprit == name
    "didn’t eat the cake" | "didn’t eat it" => scenario.culprit != name
    "is lying" => scenario.liars.has(name)
    "is telling the truth" => not scenario.liars.has(name)
    else => panic("not a sentence: {words}")
  }
}

fn Reader.scenarios(self) -> List<Scenario> {
  var groups: List<List<Text>> = [[]]
  for name in @names { groups = groups + groups.map(group => group + [name]) }
  @names.flat_map(culprit => groups.map(liars => Scenario { culprit, liars }))
}

fn Reader.fits_speech(self, speaker: Str, scenario: Scenario) -> Bool {
  is_true(@speeches[speaker], speaker, scenario) != scenario.liars.has(speaker)
}

// Turns "Ada and Ben lying, and Cleo innocent" into a short sentence for each name.
fn Reader.assertions(self, phrase: Str) -> List<Text> {
  var found = List<Text>(), subjects = List<Text>()
  for token in phrase.words() {
    word = token.trim_suffix(",").trim_suffix(".").trim_suffix(":")
    if @names.has(word) { subjects.push(word) }
    predicate = match word {
      "guilty" | "ate" => "ate it"
      "innocent" => "didn’t eat it"
      "lying" => "is lying"
      "truthful" | "truth" => "is telling the truth"
      else => continue
    }

    found.append(subjects.map(name => "{name} {predicate}"))
    subjects.clear()
  }

  found
}

fn all_true(assertions: [Text], scenario: Scenario) -> Bool {
  assertions.all(assertion => is_true(assertion, "", scenario))
}

// Each step has to start from what's known, and follow from the one clue that it mentions.
fn Reader.check_steps(self, suspect: Str, steps: [Text]) {
  var known =
    @names.map(name => if name == suspect { "{name} ate it" } else { "{name} didn’t eat it" })
  for step in steps {
    parts = step.split_text(", so ").list()
    premises = @assertions(parts[0])
    expect premises.all(premise => known.has(premise))

    speaker = @names.first_where(name => step.contains("{name}’s"))
    possible = @scenarios().filter(
      scenario => all_true(premises, scenario) and match speaker {
        some(name) => @fits_speech(name, scenario)
        none => scenario.liars.size == @liar_count
      }
    )

    if step.contains(". But ") {
      expect possible.is_empty()
    } else {
      findings = @assertions(parts[1])
      expect not findings.is_empty() and possible.all(scenario => all_true(findings, scenario))
      known.append(findings)
    }
  }
}

fn check_edition(recipe: Recipe) {
  text = plain_text(make_edition(recipe))
  (puzzle_page, some(key_page)) = text.cut_text("\u{c}") else panic("there's no page break")
  reader = read_puzzle(puzzle_page)
  expect reader.names.size == recipe.suspect_count and reader.liar_count == recipe.liar_count

  fitting = reader.scenarios().filter(
    scenario => scenario.liars.size == reader.liar_count
      and reader.names.all(name => reader.fits_speech(name, scenario))
  )
  [culprit] = Set.of(fitting.map(scenario => scenario.culprit)).keys() else panic("not one culprit")

  paragraphs = key_page.split_text("\n\n").list()
  var cleared = List<Text>()
  for paragraph in paragraphs[1..paragraphs.size - 2] {
    lines = paragraph.lines().map(line => "{line}")
    expect lines[lines.size - 1].contains(". But ") and not paragraph.contains(" is lying")
    for name in reader.names.filter(name => lines[0].contains(name)) {
      reader.check_steps(name, lines[1..])
      cleared.push(name)
    }
  }

  expect cleared.sorted() == reader.names.filter(name => name != culprit)
  reader.check_steps(culprit, paragraphs[paragraphs.size - 2].lines().map(line => "{line}")[1..])

  // The answer has all that's forced, and nothing else.
  forced = reader.names
    .flat_map(name => ["ate it", "is lying", "is telling the truth"].map(said => "{name} {said}"))
    .filter(assertion => fitting.all(scenario => is_true(assertion, "", scenario)))
  (answer, unsettled) = paragraphs[paragraphs.size - 1].cut_text(" Of ")
  expect reader.assertions(answer).sorted() == forced.sorted()
  expect (unsettled is none) == (fitting.size == 1)
}

test "a reader agrees with the key, at every size" {
  suspect_count = each(3..=6)
  check_edition(Recipe { seed: each(0..4), suspect_count, liar_count: each(1..suspect_count) })
}

test "a reader agrees with the key, whatever the seed" (seed: Seed) {
  check_edition(Recipe { seed, suspect_count: 4, liar_count: 2 })
}

test "a reader agrees with the keys that leave some liars unsettled" {
  recipes = List
    .filled_by(300, seed => Recipe { seed, suspect_count: 4, liar_count: 2 })
    .filter(recipe => plain_text(make_edition(recipe)).contains("don’t settle"))

  expect not recipes.is_empty()
  for recipe in recipes { check_edition(recipe) }
}
