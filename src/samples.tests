// Small puzzles that were solved by hand, for the tests of several modules.
import ./puzzle { Fact, Puzzle, Suspect }
import ./story { Person, Story }

pub const ada = 0
pub const ben = 1
pub const cleo = 2
pub const dev = 3

pub fn guilty(about: Suspect) -> Fact { Fact { about, quality: :guilty } }
pub fn innocent(about: Suspect) -> Fact { Fact { about, quality: :innocent } }
pub fn lying(about: Suspect) -> Fact { Fact { about, quality: :lying } }
pub fn truthful(about: Suspect) -> Fact { Fact { about, quality: :truthful } }

// Ada did it, and is the only liar.
pub fn settled_puzzle() -> Puzzle {
  Puzzle {
    statements: [
      :plain(guilty(ben)),
      :joined(lying(ada), :both, innocent(ben)),
      :joined(truthful(ben), :both, guilty(ada)),
    ],
    liar_count: 1,
  }
}

// Ada did it, and Cleo is lying. Ada and Ben accuse each other, and either may be the other liar.
pub fn unsettled_puzzle() -> Puzzle {
  Puzzle {
    statements: [:plain(lying(ben)), :plain(lying(ada)), :plain(innocent(ada))],
    liar_count: 2,
  }
}

pub fn sample_story() -> Story {
  Story {
    people: ["Ada", "Ben", "Cleo", "Dev", "Eva", "Finn"].map(name => Person {
      name,
      gender: :woman,
    }),
    opening: "The carrot cake was meant for the boss’s birthday. It’s gone.",
  }
}
