// A model of a careful reader, who solves the puzzle from its printed words alone and then checks
// the key. It's slow and obvious, and uses none of the program's logic.

// Holds the words that are wrong, or that the reader can't make out.
pub data Objection { words: Text }

fn insist(is_right: Bool, words: Str) {
  if not is_right { fail Objection { words } }
}

pub type Scenario { culprit: Text, liars: List<Text> }

pub type Predicate = ate | did_not_eat | lies | tells_the_truth

pub data Assertion { name: Text, predicate: Predicate }

fn Assertion.is_true(self, scenario: Scenario) -> Bool {
  match @predicate {
    :ate => scenario.culprit == @name
    :did_not_eat => scenario.culprit != @name
    :lies => scenario.liars.has(@name)
    :tells_the_truth => not scenario.liars.has(@name)
  }
}

fn all_true(assertions: [Assertion], scenario: Scenario) -> Bool {
  assertions.all(assertion => assertion.is_true(scenario))
}

pub type Shape = plain | both | or_both | not_both | if_then

pub data Speech { shape: Shape, parts: List<Assertion> }

fn Speech.is_true(self, scenario: Scenario) -> Bool {
  true_parts = @parts.count(part => part.is_true(scenario))
  match @shape {
    :plain | :not_both => true_parts == 1
    :both => true_parts == 2
    :or_both => true_parts >= 1
    :if_then => not @parts[0].is_true(scenario) or @parts[1].is_true(scenario)
  }
}

fn read_clause(words: Str, speaker: Str) -> Assertion {
  (subject, some(rest)) = words.cut(' ') else fail Objection { words }
  predicate: Predicate = match rest {
    "ate the cake" | "ate it" => :ate
    "didn’t eat the cake" | "didn’t eat it" => :did_not_eat
    "is lying" => :lies
    "is telling the truth" => :tells_the_truth
    else => fail Objection { words }
  }

  Assertion { name: if subject == "I" { speaker } else { subject }, predicate }
}

// Returns what's between `start` and `end`, if the words begin and end with those.
fn between(words: Str, start: Str, end: Str) -> Str? {
  (try words.strip_prefix(start)).strip_suffix(end)
}

// An "or" that doesn't say whether both parts may be true has none of these shapes.
pub fn read_speech(words: Str, speaker: Str) -> Speech {
  for (shape, start, joint, end) in [
    (Shape.or_both, "Either ", " or ", ", or both."),
    (Shape.not_both, "Either ", " or ", ", but not both."),
    (Shape.if_then, "If ", ", then ", "."),
    (Shape.both, "", ", and ", "."),
  ] {
    middle = between(words, start, end) else continue
    (first, some(second)) = middle.cut_text(joint) else continue
    return Speech { shape, parts: [read_clause(first, speaker), read_clause(second, speaker)] }
  }

  Speech { shape: :plain, parts: [read_clause(words.trim_suffix("."), speaker)] }
}

pub data Reader { names: List<Text>, speeches: Map<Text, Speech>, liar_count: Int }

const numbers: List<Text> = ["no", "one", "two", "three", "four", "five", "six"]

fn verb_for(count: Int) -> Str {
  if count == 1 { "is" } else { "are" }
}

pub fn read_puzzle(page: Str) -> Reader {
  var speeches = Map<Text, Speech>()
  for line in page.lines() {
    if line.cut_text(": “") is (name, some(words)) {
      speeches[name] = read_speech(words.trim_suffix("”"), name)
    }
  }

  for liar_count in 1..speeches.size {
    liars = "{numbers[liar_count]} of the {numbers[speeches.size]} {verb_for(liar_count)}"
    if page.contains("\nExactly one suspect ate the cake. Exactly {liars} lying.\n") {
      return Reader { names: speeches.keys(), speeches, liar_count }
    }
  }

  fail Objection { words: page }
}

fn Reader.scenarios(self) -> List<Scenario> {
  var groups: List<List<Text>> = [[]]
  for name in @names { groups = groups + groups.map(group => group + [name]) }
  @names.flat_map(culprit => groups.map(liars => Scenario { culprit, liars }))
}

fn Reader.fits_speech(self, speaker: Str, scenario: Scenario) -> Bool {
  @speeches[speaker].is_true(scenario) != scenario.liars.has(speaker)
}

// Says who confesses or can't be right, and then who says the same as whom.
pub fn Reader.complaints(self) -> List<Text> {
  meanings = @names.map(name => @scenarios().filter(scenario => @speeches[name].is_true(scenario)))
  var singles = List<Text>(), echoes = List<Text>()
  for at, name in @names {
    if meanings[at].is_empty() {
      singles.push("{name}’s statement can never be true")
    } else if meanings[at].all(scenario => scenario.culprit == name) {
      singles.push("{name} confesses")
    }

    for later in at + 1..@names.size {
      if meanings[at] == meanings[later] {
        echoes.push("{name} and {@names[later]} say the same thing")
      }
    }
  }

  singles + echoes
}

// A premise is "Ada lying", and a finding is "Ada would be lying" or "Ada is lying".
type Voice = premise | supposed | actual

fn predicate_of(words: Str, voice: Voice, subject_count: Int) -> Predicate? {
  verb = if voice is :supposed { "would be" } else { verb_for(subject_count) }
  match (voice, words) {
    (:premise, "guilty") => :ate
    (:premise, "innocent") => :did_not_eat
    (:premise, "lying") => :lies
    (:premise, "truthful") => :tells_the_truth
    (:premise, _) => none
    _ if words == "{verb} lying" => :lies
    _ if words == "{verb} telling the truth" => :tells_the_truth
    else => none
  }
}

fn items(list: Str) -> List<Text> {
  list.replace(" and ", ", ").split_text(", ").map(item => "{item}")
}

// Turns "Ada and Ben lying and Cleo innocent" into an assertion for each name.
fn Reader.assertions(self, phrase: Str, voice: Voice) -> List<Assertion> {
  var found = List<Assertion>(), subjects = List<Text>()
  for item in items(phrase) {
    (name, rest) = item.cut(' ')
    insist(@names.has(name) and not subjects.has(name), phrase)
    subjects.push(name)
    words = rest else continue
    predicate = predicate_of(words, voice, subjects.size) else fail Objection { words: phrase }
    found.append(subjects.map(subject => Assertion { name: subject, predicate }))
    subjects.clear()
  }

  insist(subjects.is_empty(), phrase)
  found
}

// One sentence of an argument. It's a contradiction if it has no findings.
type Sentence { premises: List<Assertion>, reason: Text, findings: List<Assertion> }

fn Reader.read_sentence(self, words: Str, voice: Voice) -> Sentence {
  if between(words, "With ", ".") is some(middle) {
    (grounds, some(findings)) = middle.cut_text(", so ") else fail Objection { words }
    return Sentence { ..@read_grounds(grounds), findings: @assertions(findings, voice) }
  }

  if between(words, "But with ", ".") is some(grounds) { return @read_grounds(grounds) }

  middle = between(words, "But ", ".") else fail Objection { words }
  (denied, some(grounds)) = middle.cut_text(": with ") else fail Objection { words }
  var sentence = @read_grounds(grounds)
  sentence.premises.append(@assertions(denied.replace(" couldn’t ", " would "), :supposed))
  insist(denied.contains(" couldn’t "), words)
  sentence
}

// Parts the premises from the reason that comes after them.
fn Reader.read_grounds(self, words: Str) -> Sentence {
  pieces = words.split_text(", ").list()
  last = pieces.find_last_where(
    piece => ["guilty", "innocent", "lying", "truthful"].any(word => piece.ends_with(word))
  ) else fail Objection { words }

  Sentence {
    premises: @assertions(pieces[..last + 1].join(", "), :premise),
    reason: pieces[last + 1..].join(", "),
    findings: [],
  }
}

// Returns whether a reason makes a statement true or false, or none if it isn't right of a
// statement with this shape, whose parts are known to be `first` and `second`.
table verdict(reason: Str, shape: Shape, first: Bool?, second: Bool?) -> Bool? {
  "X’s statement holds"                   | :plain                | some(true)  | _           => true
  "X’s statement fails"                   | :plain                | some(false) | _           => false
  "both parts of X’s “and” hold"          | :both                 | some(true)  | some(true)  => true
  "one part of X’s “and” fails"           | :both                 | some(false) | _           => false
  "one part of X’s “and” fails"           | :both                 | _           | some(false) => false
  "one part of X’s statement holds, which is enough" | :or_both   | some(true)  | _           => true
  "one part of X’s statement holds, which is enough" | :or_both   | _           | some(true)  => true
  "neither part of X’s statement holds"   | :or_both or :not_both | some(false) | some(false) => false
  "just one part of X’s statement holds"  | :not_both             | some(true)  | some(false) => true
  "just one part of X’s statement holds"  | :not_both             | some(false) | some(true)  => true
  "X’s “not both” fails"                  | :not_both             | some(true)  | some(true)  => false
  "X’s “if” doesn’t apply, which counts as true" | :if_then       | some(false) | _           => true
  "X’s “then” holds, which is enough"     | :if_then              | _           | some(true)  => true
  "X’s “if” applies but its “then” fails" | :if_then              | some(true)  | some(false) => false
  _                                       | _                     | _           | _           => none
}

// Returns none if the premises leave it open.
fn Reader.truth_of(self, part: Assertion, premises: [Assertion]) -> Bool? {
  possible = @scenarios().filter(scenario => all_true(premises, scenario))
  if possible.all(scenario => part.is_true(scenario)) { return true }
  if possible.any(scenario => part.is_true(scenario)) { none } else { false }
}

fn Reader.is_reason_about_speech(self, speaker: Str, sentence: Sentence) -> Bool {
  lies = Assertion { name: speaker, predicate: :lies }
  is_truthful = Assertion { name: speaker, predicate: :tells_the_truth }
  reason = sentence.reason.replace("{speaker}’s", "X’s")

  speech = @speeches[speaker]
  parts = speech.parts.map(part => @truth_of(part, sentence.premises))
  is_true = verdict(reason, speech.shape, parts[0], parts[parts.size - 1]) else return false
  (shown, denied) = if is_true { (is_truthful, lies) } else { (lies, is_truthful) }
  if sentence.findings.is_empty() {
    sentence.premises.has(denied)
  } else {
    sentence.findings == [shown]
  }
}

fn Reader.is_reason_about_count(self, sentence: Sentence) -> Bool {
  liars = Set.of(sentence.premises).count(premise => premise.predicate is :lies)
  left =
    @names.size - Set.of(sentence.premises).count(premise => premise.predicate is :tells_the_truth)
  room = if left == 0 { "nobody is" } else { "only {numbers[left]} {verb_for(left)}" }
  rule = "and the rule says exactly {numbers[@liar_count]}"
  (liars == @liar_count and sentence.reason == "the rule allows no more liars")
    or (left == @liar_count and sentence.reason == "{room} left to lie")
    or (liars > @liar_count and sentence.reason == "there would be {numbers[liars]} liars, {rule}")
    or (left < @liar_count and sentence.reason == "{room} left to lie, {rule}")
}

// Each step has to start from what's known, and follow from the one clue that it mentions, for the
// reason that it gives. Returns all that's known at the end.
fn Reader.check_steps(self, suspect: Str, lines: [Str], voice: Voice) -> List<Assertion> {
  var known = @names.map(name => Assertion {
    name,
    predicate: if name == suspect { :ate } else { :did_not_eat },
  })

  for at, line in lines {
    words = line.strip_prefix("  {at + 1}. ") else fail Objection { words: line }
    sentence = @read_sentence(words, voice)
    insist(sentence.premises.all(premise => known.has(premise)), words)

    speaker = @names.first_where(name => sentence.reason.contains("{name}’s"))
    possible = @scenarios().filter(
      scenario => all_true(sentence.premises, scenario) and match speaker {
        some(name) => @fits_speech(name, scenario)
        none => scenario.liars.size == @liar_count
      }
    )

    is_contradiction = voice is :supposed and at == lines.size - 1
    insist(sentence.findings.is_empty() == is_contradiction, words)
    insist(possible.is_empty() == is_contradiction, words)
    insist(possible.all(scenario => all_true(sentence.findings, scenario)), words)

    is_reason_right = match speaker {
      some(name) => @is_reason_about_speech(name, sentence)
      none => @is_reason_about_count(sentence)
    }

    insist(is_reason_right, words)
    known.append(sentence.findings)
  }

  known
}

// Returns the suspects who are cleared.
fn Reader.check_elimination(self, paragraph: Str) -> List<Text> {
  lines = paragraph.lines()
  heading = between(lines[0], "Ruling out ", " ate the cake.")
    else fail Objection { words: lines[0] }
  (who, supposed) = heading.cut_text(". Suppose ")
  suspects = items(who)
  insist(supposed == if suspects.size == 1 { who } else { "one of them" }, lines[0])
  insist(lines.size > 1, paragraph)
  for suspect in suspects { _ = @check_steps(suspect, lines[1..], :supposed) }
  suspects
}

// The answer has all that's forced and nothing else, and the closing argument has `shown` it.
fn Reader.check_answer(self, answer: Str, fitting: [Scenario], shown: [Assertion]) {
  (settled, rest) = answer.trim_suffix(".\n").cut_text(". Of ")
  sentences = settled.split_text(". ").list()
  insist(sentences[0] == "{fitting[0].culprit} ate the cake", answer)

  said = sentences[1..].flat_map(sentence => @assertions(sentence, :actual))
  forced = @names
    .flat_map(name => [Predicate.lies, :tells_the_truth].map(predicate => Assertion {
      name,
      predicate,
    }))
    .filter(assertion => fitting.all(scenario => assertion.is_true(scenario)))
  insist(said.size == forced.size and Set.of(said) == Set.of(forced), answer)
  insist(said.all(assertion => shown.has(assertion)), answer)

  unsettled = @names.filter(name => not forced.any(assertion => assertion.name == name))
  insist((rest is none) == unsettled.is_empty(), answer)
  remark = rest else return
  (who, how_many) = remark.cut_text(", exactly ")
  insist(items(who) == unsettled, remark)
  for scenario in fitting {
    count = unsettled.count(name => scenario.liars.has(name))
    insist(
      how_many == "{numbers[count]} {verb_for(count)} lying, but the clues don’t settle who",
      remark,
    )
  }
}

fn Reader.fitting_scenarios(self) -> List<Scenario> {
  @scenarios().filter(
    scenario => scenario.liars.size == @liar_count
      and @names.all(name => @fits_speech(name, scenario))
  )
}

// Says why the puzzle's question has no answer, if it has none.
pub fn Reader.dead_end(self) -> Text? {
  fitting = @fitting_scenarios()
  culprits = @names.filter(name => fitting.any(scenario => scenario.culprit == name))
  if culprits.is_empty() { return "nobody can be guilty" }
  if culprits.size > 1 {
    return "more than one could be guilty: {culprits.join(", ")}"
  }

  if @names.any(name => fitting.all(scenario => scenario.liars.has(name))) { return none }

  "no liar can be named"
}

pub fn Reader.check_key(self, page: Str) {
  fitting = @fitting_scenarios()
  [culprit] = Set.of(fitting.map(scenario => scenario.culprit)).keys()
    else fail Objection { words: "Exactly one suspect ate the cake." }

  paragraphs = page.split_text("\n\n").list()
  cleared = paragraphs[1..paragraphs.size - 2].flat_map(paragraph => @check_elimination(paragraph))
  insist(cleared.sorted() == @names.filter(name => name != culprit).sorted(), page)

  closing = paragraphs[paragraphs.size - 2].lines()
  promised = if fitting.size == 1 { "the liars" } else { "some of the liars" }
  insist(closing[0] == "That leaves {culprit}. Now {promised} can be named.", closing[0])
  shown = @check_steps(culprit, closing[1..], :actual)
  @check_answer(paragraphs[paragraphs.size - 1], fitting, shown)
}

// Checks the key in what --text prints against the puzzle before it.
pub fn check_text(text: Str) -> Reader {
  (puzzle_page, some(key_page)) = text.cut_text("\u{c}") else panic("there's no page break")
  reader = read_puzzle(puzzle_page)
  reader.check_key(key_page)
  reader
}

// Returns the line that the columnist would type under next week's puzzle.
pub fn answer_by_hand(page: Str) -> Text {
  case_number = page.lines()[0].words().last() else fail Objection { words: page }
  reader = read_puzzle(page)
  fitting = reader.fitting_scenarios()
  liars = reader.names.filter(name => fitting.all(scenario => scenario.liars.has(name)))

  var who = copy liars[0]
  for at in 1..liars.size {
    who.add(if at == liars.size - 1 { " and " } else { ", " })
    who.add(liars[at])
  }

  count = numbers[reader.liar_count]
  ending = if fitting.size > 1 {
    "{count} liars included {who}, but the clues don’t settle who else lied"
  } else if liars.size > 1 {
    "{count} liars were {who}"
  } else {
    "liar was {who}"
  }

  "Case {case_number}: {fitting[0].culprit} ate the cake. The {ending}.\n"
}
