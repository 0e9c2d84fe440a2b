// The names and the setting, which have no bearing on the answer.
import random { Rng }
import ./puzzle { SuspectCount, max_suspects }

pub type Gender = woman | man

// A draft needn't give anyone's gender.
pub data Person { name: Text, gender: Gender? }

pub data Story { people: List<Person>, opening: Text }

// The suspects' initials run from A, so that a reader can take notes by letter.
const women: [[Str; 6]; max_suspects] = [
  ["Ada", "Amara", "Anika", "Alice", "Aiko", "Astrid"],
  ["Bea", "Bianca", "Bridget", "Bola", "Beth", "Brenda"],
  ["Cleo", "Carmen", "Chloe", "Cora", "Celia", "Chiara"],
  ["Dana", "Daphne", "Divya", "Dora", "Delia", "Dot"],
  ["Edith", "Elena", "Esme", "Eva", "Emi", "Erin"],
  ["Farah", "Fiona", "Freya", "Flora", "Fatima", "Fern"],
]

const men: [[Str; 6]; max_suspects] = [
  ["Abe", "Amir", "Anton", "Arjun", "Arlo", "Alfie"],
  ["Ben", "Bruno", "Basil", "Bilal", "Barry", "Bert"],
  ["Carl", "Chen", "Colin", "Cyril", "Caleb", "Chidi"],
  ["Dev", "Diego", "Dmitri", "Doug", "Dario", "Declan"],
  ["Ed", "Emeka", "Enzo", "Eric", "Ezra", "Elliot"],
  ["Felix", "Finn", "Frank", "Femi", "Farid", "Fred"],
]

const cakes: List<Text> = [
  "lemon drizzle cake",
  "chocolate fudge cake",
  "carrot cake",
  "red velvet cake",
  "coffee and walnut cake",
  "strawberry cream cake",
  "coconut layer cake",
  "sticky ginger cake",
  "Black Forest cake",
  "salted caramel cake",
]

const occasions: List<Text> = [
  "the boss’s birthday",
  "the intern’s last day",
  "the new printer’s first week without a jam",
  "the end of the audit",
  "the office fern’s tenth birthday",
  "the launch of the healthy eating campaign",
  "the visitors from head office",
  "the winner of the tidy desk award",
  "the retirement of the fax machine",
]

const scenes: List<Text> = [
  "By the end of the fire drill, only crumbs were left.",
  "It did not survive the morning meeting.",
  "The lights went out for five minutes, and that was that.",
  "The note saying “Do not touch” was found folded into a napkin.",
  "By eleven, there was nothing left but a suspiciously clean fork.",
  "It vanished while everyone was looking for the candles.",
  "It was last seen in the kitchen, shortly before lunch.",
]

pub fn pick<T: Copy>(edit rng: Rng, choices: [T]) -> T {
  require not choices.is_empty()

  choices[rng.below(choices.size)]
}

pub fn make_story(edit rng: Rng, suspect_count: SuspectCount) -> Story {
  var people = List<Person>()
  for suspect in 0..suspect_count {
    gender = pick(edit rng, Gender.all)
    names = match gender {
      :woman => women[suspect]
      :man => men[suspect]
    }

    people.push(Person { name: pick(edit rng, names), gender })
  }

  cake = pick(edit rng, cakes)
  occasion = pick(edit rng, occasions)
  scene = pick(edit rng, scenes)
  Story { people, opening: "The {cake} was meant for {occasion}. {scene}" }
}

test "each suspect's name has its own initial" {
  suspect = each(0..max_suspects)
  expect women[suspect].all(name => name[0] == "ABCDEF"[suspect])
  expect men[suspect].all(name => name[0] == "ABCDEF"[suspect])
}
