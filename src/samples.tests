// Small puzzles that were solved by hand, recipes and drafts, for the tests of several modules.
import ./edition { Recipe }
import ./puzzle { Fact, Puzzle, Suspect }
import ./story { Person, Story }

pub const ada = 0
pub const ben = 1
pub const cleo = 2
pub const dev = 3

pub fn guilty(about: Suspect) -> Fact { Fact { about, quality: :guilty } }
pub fn innocent(about: Suspect) -> Fact { Fact { about, quality: :innocent } }
pub fn lying(about: Suspect) -> Fact { Fact { about, quality: :lying } }
pub fn truthful(about: Suspect) -> Fact { Fact { about, quality: :truthful } }

// Ada did it, and is the only liar.
pub fn settled_puzzle() -> Puzzle {
  Puzzle {
    statements: [
      :plain(guilty(ben)),
      :joined(lying(ada), :both, innocent(ben)),
      :joined(truthful(ben), :both, guilty(ada)),
    ],
    liar_count: 1,
  }
}

// Ada did it, and Cleo is lying. Ada and Ben accuse each other, and either may be the other liar.
pub fn unsettled_puzzle() -> Puzzle {
  Puzzle {
    statements: [:plain(lying(ben)), :plain(lying(ada)), :plain(innocent(ada))],
    liar_count: 2,
  }
}

pub fn sample_story() -> Story {
  Story {
    people: ["Ada", "Ben", "Cleo", "Dev", "Eva", "Finn"].map(name => Person {
      name,
      gender: :woman,
    }),
    opening: "The carrot cake was meant for the boss’s birthday. It’s gone.",
  }
}

pub fn recipes_of_every_size() -> List<Recipe> {
  var recipes = List<Recipe>()
  for suspect_count in 3..=6 {
    for liar_count in 1..suspect_count {
      for seed in 0..10 { recipes.push(Recipe { seed, suspect_count, liar_count }) }
    }
  }

  recipes
}

pub const rule_of_three = "Exactly one suspect ate the cake. Exactly one of the three is lying."

pub fn draft_of_three(
  lineup: Str,
  story: Str = "The cake was gone by noon.",
  rule: Str = rule_of_three,
) -> Text {
  "{story}\n{rule}\n{lineup}\n"
}

// Each of these lineups makes a puzzle under `rule_of_three`.
pub const all_blank = "Priya: ?\nTom: ?\nZoë: ?"
pub const finished = "Priya: Tom ate the cake.\nTom: Zoë is telling the truth.\nZoë: Priya ate it."

pub const one_blank = """
  Priya (she): If Tom is lying, then Zoë ate the cake.
  Tom (he): I didn't eat it.
  Zoë: ?
  """

pub const one_never_true = """
  Priya: Tom ate the cake, and Zoë ate it.
  Tom: I didn't eat the cake.
  Zoë: Priya didn't eat the cake.
  """

pub const one_confession = """
  Priya: Tom ate the cake.
  Tom: I didn't eat the cake.
  Zoë: Priya didn't eat the cake, and Tom didn't eat it.
  """

pub fn readme_draft() -> Text {
  draft_of_three(one_blank, "The cake was meant for Tom's last day.")
}

// `text` is what --text prints.
pub fn case_number_in(text: Str) -> Text {
  text.lines()[0].words().last() else panic("the title isn't blank")
}
