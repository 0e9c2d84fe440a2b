// whodunit [--seed N] [[--suspects N] [--liars N] | --from FILE] [--out FOLDER | --text | --answer]
import cli
import io
import system
import ./draft { Draft, Mistake, parse_draft }
import ./edition { Edition, Recipe, Seed, UnsoundDraft, draft_edition, make_edition }
import ./filling { NoFilling }
import ./flaws { Flaw, each_allows_innocence, flaws, nobody_echoes_another }
import ./plain_text { answer_line, plain_text }
import ./puzzle { LiarCount, SuspectCount }
import ./svg { Misfit }

const usual_suspects = 4
const usual_liars = 2

// Makes a puzzle about who ate the office cake, and its key.
data Options {
  seed: Seed?,              // makes the same puzzle again; without it, each run makes a new one
  suspects: SuspectCount?,  // how many suspects there are (4 by default)
  liars: LiarCount?,        // exactly how many of them lie (2 by default)
  from: cli.File?,          // a draft of your own to make the puzzle from
  out: cli.File?,           // where to save the pages, if not in the current folder
  text: Bool,               // print the puzzle and its key as text, and save nothing
  answer: Bool,             // print the answer to --seed or --from in one line, and save nothing
}
  where from is none or (suspects is none and liars is none),
    "a draft has its own rule, so --from can't have --suspects or --liars",
    (liars else usual_liars) < (suspects else usual_suspects),
    "--liars has to be less than --suspects",
    not text or out is none, "--text saves nothing, so it can't have --out",
    not answer or seed is not none or from is not none,
    "--answer is for a puzzle that's already been made, so it needs --seed or --from",
    not answer or (not text and out is none),
    "--answer prints just one line, so it can't have --text or --out"

Options is cli.Cli { from as "--from FILE", out as "--out FOLDER" }

// A fresh seed is short enough to type, and unlikely to come up twice in a columnist's career.
const fresh_seeds = 1_000_000_000

// A seed that's given is always honored, so that a lost key can be made again.
fn choose_edition(options: Options) -> Edition {
  claim result.key.solution.puzzle.statements.size == (options.suspects else usual_suspects)
  claim result.key.solution.puzzle.liar_count == (options.liars else usual_liars)
  claim if options.seed is none { each_allows_innocence(result.key.solution.puzzle) }
  claim if options.seed is none { nobody_echoes_another(result.key.solution.puzzle) }

  suspect_count = options.suspects else usual_suspects
  liar_count = options.liars else usual_liars
  loop {
    seed = options.seed else Random.below(fresh_seeds)
    edition = make_edition(Recipe { seed, suspect_count, liar_count })
    if options.seed is not none or flaws(edition.key.puzzle()).is_empty() { return edition }
  }
}

fn needs_fresh_seed(draft: Draft, options: Options) -> Bool {
  options.seed is none and draft.statements.has(none)
}

type SeedNeeded {}

const seed_needed: Text = "the draft has a “?”, so --answer needs the --seed that filled it, "
  + "or type the printed statement over each “?”"

fn filling_seed(draft: Draft, options: Options) -> Seed {
  if options.answer and needs_fresh_seed(draft, options) { fail SeedNeeded {} }

  options.seed else Random.below(fresh_seeds)
}

fn publish_draft(draft: Draft, options: Options) {
  // --answer never fills a blank afresh, which would answer a puzzle that nobody has seen.
  claim before draft_edition(given, seed) {
    if options.answer and given.statements.has(none) { options.seed == seed }
  }

  seed = filling_seed(draft, options)
  edition = draft_edition(draft, seed)
  publish(edition, options)
  if needs_fresh_seed(draft, options) { show_seed(edition, seed) }
}

fn publish(edition: Edition, options: Options) {
  deliver(edition, options)
  warn_of_flaws(edition, options)
}

// A file's name has the case number in it, so one week's puzzle never replaces another's.
fn save_page(folder: Path, edition: Edition, page_name: Str, svg: Str) -> Path {
  path: Path = "{folder}/case-{edition.case_number}-{page_name}.svg"
  io.save(path, svg)
  path
}

// A page's name as the shell would take it, even if the folder's isn't UTF-8.
fn printed_name(page: Path) -> List<u8> {
  shown = page.display()
  (folder, some(file)) = shown.cut_last('/') else panic("a page is saved in a folder")
  var trimmed = folder
  while trimmed.strip_suffix("/") is some(shorter) { trimmed = shorter }
  system.raw_name_bytes("{trimmed}/{file}")
}

fn deliver(edition: Edition, options: Options) {
  // With --text or --answer nothing is saved. Their texts give the answer away, so each is only
  // made if it's asked for.
  claim if options.text or options.answer { io.save never called and io.make_folders never called }
  claim never uses files except [io.save, io.make_folders]
  claim if not options.text { plain_text never called }
  claim if not options.answer { answer_line never called }

  // Words that won't fit on either page leave nothing behind, not even a folder.
  claim if fails Misfit(_) {
    io.make_folders never called and io.save never called and io.write_stdout never called
  }

  // Any other way to print would end the program on the spot if it failed.
  claim never uses Console except [io.write_stdout]

  if options.text { return io.write_stdout(plain_text(edition)) }
  if options.answer { return io.write_stdout(answer_line(edition)) }

  puzzle_svg = edition.puzzle_svg()
  key_svg = edition.key_svg()
  folder: Path = options.out?.path() else "."
  io.make_folders(folder)

  // The key is saved first, so that a run that's cut short never leaves a puzzle without one.
  key_path = save_page(folder, edition, "key", key_svg)
  puzzle_path = save_page(folder, edition, "puzzle", puzzle_svg)
  io.write_stdout(concat([printed_name(puzzle_path), "\n", printed_name(key_path), "\n"]))
}

fn warning(edition: Edition, flaw: Flaw, options: Options) -> Text {
  people = edition.story.people
  what = match flaw {
    :confession(speaker) => "{people[speaker].name} confesses"
    :never_true(speaker) => "{people[speaker].name}’s statement can never be true"
    :echo(earlier, later) => "{people[earlier].name} and {people[later].name} say the same thing"
  }

  advice = if options.from is none { "; try another seed" } else { "" }
  "whodunit: warning: in case {edition.case_number}, {what}{advice}"
}

fn warn_of_flaws(edition: Edition, options: Options) {
  // It warns just when someone confesses, says what can never be true or echoes another.
  claim if each_allows_innocence(edition.key.puzzle())
      and nobody_echoes_another(edition.key.puzzle()) {
    io.print_error never called
  } else {
    io.print_error called
  }

  for flaw in flaws(edition.key.puzzle()) { io.print_error(warning(edition, flaw, options)) }
}

fn show_seed(edition: Edition, seed: Seed) {
  claim io.print_error.calls.size == 1

  io.print_error("whodunit: to make case {edition.case_number} again, give --seed {seed}")
}

fn run() {
  options = cli.read<Options>("whodunit", prints_help: false) catch stop {
    if stop.reason != :help { fail stop }
    return io.write_stdout(stop.help.map(line => "{line}\n").join(""))
  }

  match options.from {
    none => publish(choose_edition(options), options)
    some(file) => publish_draft(parse_draft(io.read(file.path())), options)
  }
}

fn refuse(code: u8, message: Str) -> u8 {
  io.report(code, "whodunit: {system.unquoted_line(message)}")
}

fn main() -> u8 {
  // What `deliver` claims holds for the whole run.
  claim never uses files except [deliver, io.read]
  claim before deliver(_, given) { cli.read<Options> returned given }

  // cli never prints the help itself, since that would end the program on the spot if it failed.
  claim never uses Console except [io.write_stdout, cli.read, cli.report]
  claim before cli.read<Options>(prints_help: prints) { not prints }
  claim before cli.report(stop) { stop.reason != :help }

  // A puzzle's flaws are warned of just when it has been delivered.
  claim never uses io.print_error except [warn_of_flaws, show_seed]
  claim before warn_of_flaws(warned_of, _) { deliver(warned_of) returned _ }
  claim after deliver(delivered, _) returned _ { warn_of_flaws(delivered) called }

  // Whoever gets a filled puzzle knows the seed that filled it: they gave it, or they're told it.
  claim after cli.read<Options> returned given {
    after draft_edition(draft, seed) returned filled {
      if result == 0 and draft.statements.has(none) and given.seed != seed {
        io.print_error(
          "whodunit: to make case {filled.case_number} again, give --seed {seed}"
        ) called
      }
    }
  }

  // No other run shows a seed. It's the seed of the puzzle that was delivered, and it comes last.
  claim before show_seed(shown, seed) {
    deliver(shown) returned _
      and (any cli.read<Options> returned given { given.seed is none })
      and any draft_edition(draft, used) returned filled {
        draft.statements.has(none) and used == seed and filled == shown
      }
  }

  claim after show_seed(_, _) returned _ { result == 0 and io.print_error never called }

  run() catch failure {
    return match failure {
      io.Error(error) => io.report(1, "whodunit: {error}")
      cli.Error(error) => cli.report(error)  // This returns 2.
      Mistake(mistake) => refuse(2, mistake.message())
      SeedNeeded(_) => refuse(2, seed_needed)
      Misfit(misfit) => refuse(2, "{misfit.what} won’t fit on the page")
      UnsoundDraft(unsound) => refuse(3, unsound.message)
      NoFilling(_) => refuse(3, "found no statements that work")
    }
  }

  0
}
