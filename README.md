# Which Suspect Is Lying

Somebody ate the office cake. This command makes a new logic puzzle about it each time it's run, as
two A4 pages of SVG. One has the suspects and their speech bubbles. The other is the key, which
rules out each innocent suspect by a short contradiction, and then names those who must be lying.

    stet build                                  # writes tmp/main
    tmp/main --out tmp/this-week                # a new puzzle: four suspects, and exactly two lie
    tmp/main --suspects 6 --liars 3 --out tmp   # a harder one
    tmp/main --seed 1 --text                    # prints case 1-4-2 and its key as text
    tmp/main --from draft.txt --out tmp         # your own cast, story and statements
    tmp/main --seed 1 --answer                  # prints case 1-4-2's answer in one line

| Option | Meaning |
|-|-|
| `--suspects N` | 3 to 6, and 4 by default |
| `--liars N` | Exactly how many lie: at least 1, fewer than the suspects, and 2 by default |
| `--seed N` | Makes the same puzzle again. A page's case number is SEED-SUSPECTS-LIARS |
| `--from FILE` | Makes the puzzle from your own draft, and can't have `--suspects` or `--liars` |
| `--out FOLDER` | Where to save case-NUMBER-puzzle.svg and case-NUMBER-key.svg, if not in the current folder |
| `--text` | Prints both pages as text, with a form feed between them, and saves nothing |
| `--answer` | Prints just the answer, in one line, and saves nothing. It can't have `--text` or `--out` |

It exits with 2 for a wrong option, and with 1 if it can't read the draft, save the pages or write
its output. [test/seed-1.txt](test/seed-1.txt) is a whole puzzle with its key.

In a few cases, someone confesses in other words, or two statements mean the same. A run without
`--seed` skips those. A seed that's given still makes its puzzle, with a line on standard error for
each flaw. The exit code is still 0, even if that line can't be written. Warnings ignore the count of
liars, so "Amara is lying, and Cora is lying" gets none even when only one lies.

    whodunit: warning: in case 32-3-1, Barry confesses; try another seed
    whodunit: warning: in case 5-5-2, Dora and Edith say the same thing; try another seed

The pages are only made to fit in the fonts that they name: Helvetica, Arial or Liberation Sans, and
for the title Georgia, Liberation Serif or Times New Roman. Georgia hasn't been tried. In a wider
font, such as DejaVu, words may touch the edges of their bubbles. Choose A4 paper to print the pages.

## Your own draft
A draft is a UTF-8 file with a story, the rule, and a line for each suspect. Any `--text` output is
a draft too, so you can start from a case and edit it. A draft that's read back may have other faces,
since `--text` leaves out "(she)" and "(he)".

    The cake was meant for Tom's last day.
    Exactly one suspect ate the cake. Exactly one of the three is lying.
    Priya (she): If Tom is lying, then Zoë ate the cake.
    Tom (he): I didn't eat it.
    Zoë: ?

- A story wraps only at ordinary spaces.
- The closing question, "Who ate the cake, and who must be lying?", ends a draft. So the story can't
  ask it, and a file of several puzzles is read as its first.
- A name is 2 to 12 Latin letters, with any accents, and starts with a capital. "(she)" or "(he)"
  chooses the kind of face.
- A statement is "A.", "A, and B.", "If A, then B.", "Either A or B, or both." or "Either A or B,
  but not both." A and B say that a suspect, or "I", "ate the cake", "didn't eat the cake", "is
  lying" or "is telling the truth", and "it" will do for "the cake". Nobody may speak of their own
  honesty, or of one suspect twice.
- A statement of `?` is written for you, afresh on each run unless you give `--seed`. The search
  gives up within five seconds: after 100,000 tries, or after looking for 2,000 keys, which takes
  about half a second. It never gives up if all the statements are `?`.

A run that fills a `?` without `--seed` ends with a line like this on standard error, after any
warnings. Keep that seed, since `--answer` will need it. The exit code is 0, even if the line can't
be written.

    whodunit: to make case own-bb913694 again, give --seed 1

The case number is `own-` and a checksum of the puzzle's words, so an edited puzzle gets new files.
Your own confessions and repeats are printed, with a warning. So is a statement such as "Tom ate the
cake, and Zoë ate it", whose warning is "Priya’s statement can never be true". A refused draft saves
nothing.

| Exit code | The draft is refused because |
|-|-|
| 2 | It breaks a rule above. The error says what's wrong, and on which line |
| 2 | Its words won't fit on the pages in type of 10 px, which `--text` and `--answer` don't mind. There's room for an ordinary story of about 500 characters, and ordinary names of 10 letters |
| 3 | Nobody can be guilty, more than one could be, no liar can be named, or the key would need a second guess |
| 3 | The search found no statements that work |

If no rule is correct, the error names the last line that starts with "Exactly", in any capitals,
and has "suspect" or "lying" in it. That could be a line of your story. If there's no such line, it
says that the rule is missing. These errors have three limits:

- "In any capitals" goes for "Exactly" alone, so a rule that's all in capitals is said to be missing.
- With no correct rule, the closing question just ends the draft, so a mistyped rule after it is
  said to be missing too.
- A file of several puzzles whose first has a bad rule is refused at its first closing question.

The program may read just the draft and the places where it saves. So a draft can't be named through
a link that's in `--out`'s folder and leads out of it. That's refused with "access is denied" and
exit code 1. Use the draft's real name.

## Last week's answer
`--answer` is for a puzzle that's already been made, so give it the options that made that one. It
needs `--seed` or `--from`, and a draft with a `?` needs both. Otherwise it exits with 2. If the
seed is lost, type the printed statement over each `?`. Its other warnings and refusals are those of
`--text`.

    Case 1-4-2: Ben ate the cake. The two liars were Aiko and Caleb.
    Case 32-3-1: Barry ate the cake. The liar was Amara.

It needs the same `--suspects` and `--liars` too, so compare its case number with the page's.

Like the key, it names only those who must be lying. If there are others, it says so:

    Case 31-4-2: Chen ate the cake. The two liars included Abe, but the clues don’t settle who else lied.

## How far to trust it
**Proved,** of the puzzle before it's put into words:
- Exactly one suspect can be guilty, over every combination of culprit and liars, and the solution
  names that one.
- In any combination that fits, the liars are just those whose statements are false, and there are
  exactly as many as were asked for.
- The solution calls someone a liar if that's forced, and only then. The same goes for truthful.
- Its count of the liars among the unsettled suspects is right in every combination that fits.

These take the meaning of a statement as given, and don't say that a puzzle is ever found.

**Also proved:**
- Both kinds of "or" statement end with "or both" or "but not both", as fits.
- A key says "Now the liars can be named" just when every liar has been found, and "Now some of the
  liars can be named" just when someone's honesty is unsettled.
- The same seed and number of suspects give the same names, story and faces, however many lie.
- `--text` and `--answer` save nothing.
- The one-line answer opens with the puzzle's case number and the only suspect who can be guilty.
  What it goes on to say of the liars, even that some are unsettled, is only tested.
- That answer is one line if no name or case number has a line break. That none has is only tested.
- Without `--seed` or `--from`, a puzzle has no flaw: nobody confesses or says what can never be
  true, and no two statements mean the same. That's checked on every such run, and the check is
  proved to find just those flaws. Like the warnings, it ignores the count of liars.
- A run warns just when it has saved, printed or answered a puzzle with a flaw. That each flaw gets
  one line, with the right words and in the right order, is only tested.

**Proved of a draft,** once it's been read:
- Its puzzle has the draft's story, cast and rule, and each written statement with its speaker.
  Exactly one suspect can be guilty in it.
- No written statement speaks of its speaker's honesty or of one suspect twice, and no filled one is
  a confession, a repeat or never true. Those are checked on every run.
- The check of its statements finds that nobody can be guilty, that more than one could be, or that
  no liar can be named, just when that's the first that applies. The other refusals, such as "the
  key would need a second guess", aren't proved to be right.
- A run shows a seed just when it has filled a `?` without `--seed` and succeeded. It's the seed
  that filled that puzzle, and no warning follows it.
- `--answer` fills a `?` only from the seed that's given.
- Words that are found not to fit leave no file or folder behind.

The proofs don't cover reading a draft, or getting the proved words and faces into the output and
onto the pages. Nor do they say that `--answer` and the full key are about the same puzzle when
they're given the same options. Those are only tested.

**Checked on every run,** which stops before it prints a key that fails: each step follows from one
clue and from what's already known, each innocent suspect has an argument that ends in a
contradiction, and the closing argument shows everyone's honesty that's forced. The check of the
steps is proved to accept just the arguments that can be followed in that way. It's also proved that
a key that passes never clears the culprit, and that its closing argument accuses nobody wrongly.
The search that proposes the arguments isn't proved.

**Checked by the compiler:** only main can reach the clock, files or fresh random numbers, and the
code that draws the puzzle's page never calls the functions that say whether a statement is true.

**Only tested:**
- The truth tables of "and", "or" and "if", in full.
- That the English matches the logic, and that no other statement has the word "or". A model of a
  reader solves puzzles of every size from their printed words alone. It checks the key's headings,
  each step's premises, reason and findings, and the whole answer, in full and in one line.
- That no argument that uses one clue at a time is shorter than the key's, against a slow model.
- That a kill, a power cut or a failing disk never leaves a puzzle without its key, and that `--out`
  reaches a folder however it's named.
- That the names that are printed lead to the pages, whatever bytes the folder's name has.
- The exit codes, also when the output, a warning or a seed can't be written.
- That the search finds a puzzle at every size, and that puzzles keep the other rules in NOTES.md.
- That a case number goes on making the same text, faces and pages. src/edition.tests pins 22 seeds
  at each of the 14 sizes.
- That the puzzle's page has just the puzzle's words, and the same picture whoever is guilty. Over
  1,500 puzzles, no name, color or part of a face goes with guilt or lying by more than chance would
  allow. A very slight bias could pass that.
- That the pages say the same as the text, that each bubble points at its speaker, and that the key
  shows the right faces, with the culprit's by the answer.
- That every statement that a draft may have reads back as it was printed, and that `--text` output
  reads back as itself. The model of a reader agrees with the key or the error of 1,600 random
  drafts, though it takes "a second guess" on trust.
- That every line before the rule, but for blank lines and a title, is in the printed story.
- Which mistake a refused draft is told of, and on which line.
- That the seed that's shown makes the same text and pages again, and that `--answer` answers them.
- That a draft of all `?` keeps the rules of a new puzzle, and that the search gives up in time.
- That a cast keeps its faces, and that a draft's pages pass the same checks as a seed's.
- That words and pictures stay inside the margins and clear of each other, in type of 10 px or more.
  That's by Helvetica's widths, which Arial and Liberation Sans share, and by an estimate for the
  title. A character that those fonts lack is given generous room, but isn't measured.

The scripts in test/ need python3.

## The code
In src/, `puzzle` defines the logic, and `solver` tries every combination. `search` proposes
arguments, `argument` checks them, and `key` puts them together. `maker` draws puzzles until one is
good. `story`, `wording` and `reasoning` supply the English, and `portrait`, `puzzle_page` and
`key_page` the pictures. `draft` and `statement_parser` read a draft, `soundness` judges its
statements, and `filling` writes those that it leaves out.
