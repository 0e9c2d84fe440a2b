// Makes an edition from a seed or a draft, publishes it, and gives each failure its exit code.
import cli
import io
import system
import ./draft { Draft, Mistake, parse_draft }
import ./edition { Edition, Recipe, Seed, UnsoundDraft, draft_edition, make_edition }
import ./filling { NoFilling }
import ./flaws { Flaw, each_allows_innocence, flaws, nobody_echoes_another }
import ./options { Options, usual_liars, usual_suspects }
import ./plain_text { answer_line, plain_text }
import ./svg { Misfit }

part delivery

// A fresh seed is short enough to type, and unlikely to come up twice in a columnist's career.
const fresh_seeds = 1_000_000_000

// A seed that's given is always honored, so that a lost key can be made again.
fn choose_edition(options: Options) -> Edition {
  claim result.key.solution.puzzle.statements.size == (options.suspects else usual_suspects)
  claim result.key.solution.puzzle.liar_count == (options.liars else usual_liars)
  claim if options.seed is none { each_allows_innocence(result.key.solution.puzzle) }
  claim if options.seed is none { nobody_echoes_another(result.key.solution.puzzle) }

  suspect_count = options.suspects else usual_suspects
  liar_count = options.liars else usual_liars
  loop {
    seed = options.seed else Random.below(fresh_seeds)
    edition = make_edition(Recipe { seed, suspect_count, liar_count })
    if options.seed is not none or flaws(edition.key.puzzle()).is_empty() { return edition }
  }
}

fn needs_fresh_seed(draft: Draft, options: Options) -> Bool {
  options.seed is none and draft.statements.has(none)
}

type SeedNeeded {}

const seed_needed: Text = "the draft has a “?”, so --answer needs the --seed that filled it, "
  + "or type the printed statement over each “?”"

fn filling_seed(draft: Draft, options: Options) -> Seed {
  if options.answer and needs_fresh_seed(draft, options) { fail SeedNeeded {} }

  options.seed else Random.below(fresh_seeds)
}

fn publish_draft(draft: Draft, options: Options) {
  // --answer never fills a blank afresh, which would answer a puzzle that nobody has seen.
  claim before draft_edition(given, seed) {
    if options.answer and given.statements.has(none) { options.seed == seed }
  }

  seed = filling_seed(draft, options)
  edition = draft_edition(draft, seed)
  publish(edition, options)
  if needs_fresh_seed(draft, options) { show_seed(edition, seed) }
}

fn publish(edition: Edition, options: Options) {
  deliver(edition, options)
  warn_of_flaws(edition, options)
}

fn run() {
  options = cli.read<Options>("whodunit", prints_help: false) catch stop {
    if stop.reason != :help { fail stop }
    return io.write_stdout(stop.help.map(line => "{line}\n").join(""))
  }

  match options.from {
    none => publish(choose_edition(options), options)
    some(file) => publish_draft(parse_draft(io.read(file.path())), options)
  }
}

fn refuse(code: u8, message: Str) -> u8 {
  io.report(code, "whodunit: {system.unquoted_line(message)}")
}

fn main() -> u8 {
  // These are spelled out below, with the rest of what a whole run promises.
  claim every_delivery_is_checked_for_flaws()
  claim if result == 0 { every_filling_has_a_known_seed() }
  claim any_shown_seed_ends_the_run(result)

  run() catch failure {
    return match failure {
      io.Error(error) => io.report(1, "whodunit: {error}")
      cli.Error(error) => cli.report(error)  // This returns 2.
      Mistake(mistake) => refuse(2, mistake.message())
      SeedNeeded(_) => refuse(2, seed_needed)
      Misfit(misfit) => refuse(2, "{misfit.what} won’t fit on the page")
      UnsoundDraft(unsound) => refuse(3, unsound.message)
      NoFilling(_) => refuse(3, "found no statements that work")
    }
  }

  0
}

// Promise: --text and --answer save nothing, and nor do words that won't fit.
// `deliver` claims that, so it has to be the only way to save, and get the user's own options.
claim never uses files except [deliver, io.read]
claim before deliver(_, given) { cli.read<Options> returned given }

// Promise: a failure to print, even the help, is left for main to report.
// Any other way to print, such as cli's own, would end the program on the spot.
claim never uses Console except [io.write_stdout, cli.read, cli.report]
claim before cli.read<Options>(prints_help: prints) { not prints }
claim before cli.report(stop) { stop.reason != :help }

// Promise: a puzzle's flaws are warned of just when it has been delivered.
claim never uses io.print_error except [warn_of_flaws, show_seed]
claim before warn_of_flaws(warned_of, _) { deliver(warned_of) returned _ }

spec fn every_delivery_is_checked_for_flaws() -> Bool {
  after deliver(delivered, _) returned _ { warn_of_flaws(delivered) called }
}

// Promise: whoever gets a filled puzzle knows the seed that filled it. They gave it or are told it.
spec fn every_filling_has_a_known_seed() -> Bool {
  after cli.read<Options> returned given {
    after draft_edition(draft, seed) returned filled {
      if draft.statements.has(none) and given.seed != seed {
        io.print_error(
          "whodunit: to make case {filled.case_number} again, give --seed {seed}"
        ) called
      }
    }
  }
}

// Promise: no other run shows a seed. It's the delivered puzzle's seed, and it comes last.
claim before show_seed(shown, seed) {
  deliver(shown) returned _
    and (any cli.read<Options> returned given { given.seed is none })
    and any draft_edition(draft, used) returned filled {
      draft.statements.has(none) and used == seed and filled == shown
    }
}

spec fn any_shown_seed_ends_the_run(exit_code: u8) -> Bool {
  after show_seed(_, _) returned _ { exit_code == 0 and io.print_error never called }
}
