// Puts a key into English, with one sentence for each step.
import ./argument { Step }
import ./key { Key }
import ./puzzle { Account, Connective, Fact, Puzzle, Quality, Statement, Suspect }
import ./story { Story }
import ./wording { is_or_are, number_word }

// One argument. Its steps follow from `premise`.
pub data Section { suspects: List<Suspect>, heading: Text, premise: Text, steps: List<Text> }

pub data Reasoning { eliminations: List<Section>, closing: Section, answer: List<Text> }

pub fn reasoning(key: Key, story: Story) -> Reasoning {
  // It promises the liars just when nobody who could be lying is missing from the answer's list.
  claim (result.closing.premise == "Now the liars can be named.") == finds_every_liar(key)
  claim (result.closing.premise == "Now some of the liars can be named.")
    == any suspect in 0..key.puzzle().size() { key.solution.verdict(suspect) == :unsettled }

  Reasoning {
    eliminations: eliminations(key, story),
    closing: closing(key, story),
    answer: answer(key, story),
  }
}

spec fn finds_every_liar(key: Key) -> Bool {
  every account: Account {
    every suspect: Suspect {
      if key.puzzle().allows(account) and account.is_liar(suspect) {
        key.solution.verdict(suspect) == :lying
      }
    }
  }
}

// Suspects who are ruled out by the very same steps share a section.
fn eliminations(key: Key, story: Story) -> List<Section> {
  var suspects_by_steps = Map<List<Step>, List<Suspect>>()
  for argument in key.eliminations {
    suspects_by_steps.get_or_insert(argument.steps, []).push(argument.suspect)
  }

  narrator = Narrator { puzzle: key.puzzle(), story, mood: :supposed }
  suspects_by_steps.map((steps, suspects) => {
    who = names(story, suspects)
    Section {
      suspects,
      heading: "Ruling out {who}",
      premise: "Suppose {if suspects.size == 1 { who } else { "one of them" }} ate the cake.",
      steps: steps.map(step => narrator.sentence(step)),
    }
  })
}

fn closing(key: Key, story: Story) -> Section {
  narrator = Narrator { puzzle: key.puzzle(), story, mood: :actual }
  Section {
    suspects: [key.solution.culprit],
    heading: "That leaves {story.people[key.solution.culprit].name}",
    premise: if key.solution.suspects_found(:unsettled).is_empty() {
      "Now the liars can be named."
    } else {
      "Now some of the liars can be named."
    },
    steps: key.closing.steps.map(step => narrator.sentence(step)),
  }
}

fn answer(key: Key, story: Story) -> List<Text> {
  liars = key.solution.suspects_found(:lying)
  truthful = key.solution.suspects_found(:truthful)
  unsettled = key.solution.suspects_found(:unsettled)

  var lines: List<Text> = [culprit_sentence(key, story)]
  if not liars.is_empty() { lines.push("{finding(story, liars, :lying, :actual)}.") }
  if not truthful.is_empty() {
    lines.push("{finding(story, truthful, :truthful, :actual)}.")
  }

  if not unsettled.is_empty() {
    left = key.solution.unsettled_liar_count()
    how_many = "exactly {number_word(left)} {is_or_are(left)} lying"
    lines.push("Of {names(story, unsettled)}, {how_many}, but the clues don’t settle who.")
  }

  lines
}

pub fn culprit_sentence(key: Key, story: Story) -> Text {
  "{story.people[key.solution.culprit].name} ate the cake."
}

// Gives the rule's count of liars, but names only those who must be lying.
pub fn liars_sentence(key: Key, story: Story) -> Text {
  // It never passes off some of the liars as all of them.
  claim finds_every_liar(key) or result.ends_with("the clues don’t settle who else lied.")

  who = names(story, key.solution.suspects_found(:lying))
  count = key.puzzle().liar_count
  if not key.solution.suspects_found(:unsettled).is_empty() {
    return "The {number_word(count)} liars included {who}, but the clues don’t settle who else lied."
  }

  if count == 1 { "The liar was {who}." } else { "The {number_word(count)} liars were {who}." }
}

// Under a false supposition a suspect only "would be" lying, so that nobody is wrongly accused.
type Mood = supposed | actual

type Narrator { puzzle: read Puzzle, story: read Story, mood: Mood }

fn Narrator.sentence(self, step: Step) -> Text {
  match step.clue {
    :statement(speaker) => @about_statement(speaker, step)
    :liar_count => @about_count(step)
  }
}

fn Narrator.about_statement(self, speaker: Suspect, step: Step) -> Text {
  name = @story.people[speaker].name
  statement = @puzzle.statements[speaker]

  if step.outcome is :finds(_) {
    why = judgment(name, statement, step.given)
    return "With {@premises(step.given)}, {why}, so {@findings(step)}."
  }

  honesty = step.given.first_where(fact => fact.about == speaker and fact.quality.is_about_honesty)
    else panic("a statement can only contradict what's known of its speaker")
  evidence = step.given.filter(fact => fact != honesty)
  why = "with {@premises(evidence)}, {judgment(name, statement, evidence)}"
  "But {name} couldn’t be {predicate(honesty.quality)}: {why}."
}

// Says why the facts in `evidence` make the statement true or false.
fn judgment(name: Str, statement: Statement, evidence: [Fact]) -> Text {
  match statement {
    :plain(fact) => "{name}’s statement {if evidence.has(fact) { "holds" } else { "fails" }}"
    :joined(first, connective, second) => joined_judgment(
      connective,
      part_state(first, evidence),
      part_state(second, evidence),
    ).replace("NAME", name)
  }
}

type PartState = holds | refuted | not_needed

fn part_state(part: Fact, evidence: [Fact]) -> PartState {
  if evidence.has(part) { return :holds }
  if evidence.has(part.opposite()) { :refuted } else { :not_needed }
}

table joined_judgment(connective: Connective, first: PartState, second: PartState) -> Str {
  :both                         | :holds   | :holds   => "both parts of NAME’s “and” hold"
  :both                         | _        | _        => "one part of NAME’s “and” fails"
  :one_or_both or :one_not_both | :refuted | :refuted => "neither part of NAME’s statement holds"
  :one_or_both                  | _        | _        => "one part of NAME’s statement holds, which is enough"
  :one_not_both                 | :holds   | :holds   => "NAME’s “not both” fails"
  :one_not_both                 | _        | _        => "just one part of NAME’s statement holds"
  :if_then                      | :refuted | _        => "NAME’s “if” doesn’t apply, which counts as true"
  :if_then                      | _        | :holds   => "NAME’s “then” holds, which is enough"
  :if_then                      | _        | _        => "NAME’s “if” applies but its “then” fails"
}

fn Narrator.about_count(self, step: Step) -> Text {
  known = @premises(step.given)
  has_liars = step.given.all(fact => fact.quality is :lying)
  left = @puzzle.size() - step.given.size
  room = if left == 0 { "nobody is" } else { "only {number_word(left)} {is_or_are(left)}" }
  rule = "the rule says exactly {number_word(@puzzle.liar_count)}"
  match (step.outcome, has_liars) {
    (:finds(_), true) => "With {known}, the rule allows no more liars, so {@findings(step)}."
    (:finds(_), false) => "With {known}, {room} left to lie, so {@findings(step)}."
    (:contradiction, true) =>
      "But with {known}, there would be {number_word(step.given.size)} liars, and {rule}."
    (:contradiction, false) => "But with {known}, {room} left to lie, and {rule}."
  }
}

// Gives, for example, "Ada and Ben innocent" or "Ada guilty and Ben lying".
fn Narrator.premises(self, facts: [Fact]) -> Text {
  listed(by_quality(facts).map((quality, suspects) => "{names(@story, suspects)} {quality.name}"))
}

fn Narrator.findings(self, step: Step) -> Text {
  listed(
    by_quality(step.findings())
      .map((quality, suspects) => finding(@story, suspects, quality, @mood))
  )
}

fn by_quality(facts: [Fact]) -> Map<Quality, List<Suspect>> {
  var groups = Map<Quality, List<Suspect>>()
  for fact in facts { groups.get_or_insert(fact.quality, []).push(fact.about) }
  groups
}

fn finding(story: Story, suspects: [Suspect], quality: Quality, mood: Mood) -> Text {
  verb = match mood {
    :supposed => "would be"
    :actual => is_or_are(suspects.size)
  }

  "{names(story, suspects)} {verb} {predicate(quality)}"
}

fn predicate(quality: Quality) -> Str {
  if quality is :truthful { "telling the truth" } else { quality.name }
}

fn names(story: Story, suspects: [Suspect]) -> Text {
  listed(suspects.sorted().map(suspect => story.people[suspect].name))
}

fn listed(items: [Text]) -> Text {
  last = items.last() else panic("every step has a premise, and every group a member")
  if items.size == 1 { last } else { "{items[..items.size - 1].join(", ")} and {last}" }
}
