// The command line:
// whodunit [--seed N] [[--suspects N] [--liars N] | --from FILE] [--out FOLDER | --text | --answer]
import cli
import ./edition { Seed }
import ./puzzle { LiarCount, SuspectCount }

pub const usual_suspects = 4
pub const usual_liars = 2

// Makes a puzzle about who ate the office cake, and its key.
pub data Options {
  seed: Seed?,              // makes the same puzzle again; without it, each run makes a new one
  suspects: SuspectCount?,  // how many suspects there are (4 by default)
  liars: LiarCount?,        // exactly how many of them lie (2 by default)
  from: cli.File?,          // a draft of your own to make the puzzle from
  out: cli.File?,           // where to save the pages, if not in the current folder
  text: Bool,               // print the puzzle and its key as text, and save nothing
  answer: Bool,             // print the answer to --seed or --from in one line, and save nothing
}
  where from is none or (suspects is none and liars is none),
    "a draft has its own rule, so --from can't have --suspects or --liars",
    (liars else usual_liars) < (suspects else usual_suspects),
    "--liars has to be less than --suspects",
    not text or out is none, "--text saves nothing, so it can't have --out",
    not answer or seed is not none or from is not none,
    "--answer is for a puzzle that's already been made, so it needs --seed or --from",
    not answer or (not text and out is none),
    "--answer prints just one line, so it can't have --text or --out"

pub Options is cli.Cli { from as "--from FILE", out as "--out FOLDER" }
