// whodunit [--seed N] [--suspects N] [--liars N]
import cli
import io
import ./edition { Recipe, Seed, make_edition }
import ./plain_text { plain_text }
import ./puzzle { LiarCount, SuspectCount }

// Makes a puzzle about who ate the office cake, and its key.
data Options {
  seed: Seed?,                 // makes the same puzzle again; without it, each run makes a new one
  suspects: SuspectCount = 4,  // how many suspects there are
  liars: LiarCount = 2,        // exactly how many of them lie
} where liars < suspects, "--liars has to be less than --suspects"

Options is cli.Cli

// A fresh seed is short enough to type, and unlikely to come up twice in a columnist's career.
const fresh_seeds = 1_000_000_000

fn main() -> u8 {
  options = cli.read<Options>("whodunit") catch e { return cli.report(e) }
  seed = options.seed else Random.below(fresh_seeds)
  edition =
    make_edition(Recipe { seed, suspect_count: options.suspects, liar_count: options.liars })
  io.write_stdout(plain_text(edition)) catch e { return io.report(1, "whodunit: {e}") }

  0
}
