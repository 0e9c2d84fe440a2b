// One week's puzzle, with its story and its key.
import crc { crc32 }
import random
import ./draft { Draft }
import ./filling { draft_key, keeps_what_was_written }
import ./key { Key }
import ./key_page { key_page }
import ./maker { make_key }
import ./portrait { Look, looks_of_cast, make_looks }
import ./puzzle { LiarCount, SuspectCount }
import ./puzzle_page { puzzle_page }
import ./soundness { Unsound, has_one_culprit }
import ./story { Story, make_story }
import ./wording { case_text }

pub type Seed = Int where it >= 0

// All that's needed to make the same edition again.
pub data Recipe { seed: Seed, suspect_count: SuspectCount, liar_count: LiarCount }
  where liar_count < suspect_count

// This is printed on both pages, so that a puzzle can't be paired with the wrong key.
pub fn Recipe.case_number(self) -> Text { "{@seed}-{@suspect_count}-{@liar_count}" }

pub data Edition { case_number: Text, story: Story, looks: List<Look>, key: Key }

pub fn make_edition(recipe: Recipe) -> Edition {
  claim result.key.solution.puzzle.statements.size == recipe.suspect_count
  claim result.key.solution.puzzle.liar_count == recipe.liar_count

  // The story has its own random numbers, so that nothing in it can hint at the answer.
  var puzzle_rng = random.stream(recipe.seed, 0), story_rng = random.stream(recipe.seed, 1)
  story = make_story(edit story_rng, recipe.suspect_count)
  Edition {
    case_number: recipe.case_number(),
    story,
    looks: make_looks(edit story_rng, story.people),
    key: make_key(edit puzzle_rng, recipe.suspect_count, recipe.liar_count),
  }
}

// With another count of liars, a seed has another answer. Its names and faces stay the same.
pub proof fn the_cast_ignores_the_puzzle(one: Recipe, other: Recipe) {
  require one.seed == other.seed, one.suspect_count == other.suspect_count
  claim if make_edition(one) returns first {
    if make_edition(other) returns second {
      first.story == second.story and first.looks == second.looks
    }
  }
}

// It's worded here, where the suspects' names are known.
pub data UnsoundDraft { message: Text }

// The seed only chooses the statements that the draft leaves blank.
pub fn draft_edition(draft: Draft, seed: Seed) -> Edition {
  claim if succeeds {
    result.story == draft.story and keeps_what_was_written(result.key.puzzle(), draft)
  }

  claim if succeeds { has_one_culprit(result.key.puzzle()) }

  var rng = random.new(seed)
  key = draft_key(edit rng, draft) catch Unsound(reason) {
    fail UnsoundDraft { message: reason.message(draft.story) }
  }

  Edition {
    case_number: "own-{crc32(0, case_text(draft.story, key.puzzle())).hex(8)}",
    story: draft.story,
    looks: looks_of_cast(draft.story.people),
    key,
  }
}

pub fn Edition.puzzle_svg(self) -> Text { puzzle_page(@case_number, @key.puzzle(), @story, @looks) }

pub fn Edition.key_svg(self) -> Text { key_page(@case_number, @key, @story, @looks) }
