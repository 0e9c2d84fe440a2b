# Which Suspect Is Lying

Somebody ate the office cake. This command makes a new logic puzzle about it for a columnist who
needs one every week. It saves two A4 pages of SVG. One has the suspects and their speech bubbles.
The other is the key, which rules out each innocent suspect by a short contradiction, and then names
those who must be lying.

## Make this week's puzzle
Run `stet build` once in this folder, which writes the program to tmp/main. Then make a puzzle, and
the program prints the names of its two pages. Open them in a browser, and print them on A4 paper.

    $ tmp/main --seed 1 --out tmp/this-week
    tmp/this-week/case-1-4-2-puzzle.svg
    tmp/this-week/case-1-4-2-key.svg

Leave out `--seed 1` to get a new puzzle each time. Each page has a case number, such as 1-4-2, which
gives its seed, its number of suspects and its number of liars. Those three make the same case again.

With `--text`, the program prints the puzzle and its key for you to paste into a column. Here is the
start of that text, and [test/seed-1.txt](test/seed-1.txt) has all of it.

    $ tmp/main --seed 1 --text | head -n 12
    Which Suspect Is Lying? Case 1-4-2

    The chocolate fudge cake was meant for the boss’s birthday. It was last seen in the kitchen, shortly before lunch.

    Exactly one suspect ate the cake. Exactly two of the four are lying.

    Aiko: “Either Ben didn’t eat the cake or Delia is lying, but not both.”
    Ben: “If Caleb is telling the truth, then Aiko is telling the truth.”
    Caleb: “Ben didn’t eat the cake, and Delia didn’t eat it.”
    Delia: “Caleb didn’t eat the cake.”

    Who ate the cake, and who must be lying?

| Option | Meaning |
|-|-|
| `--suspects N` | Sets the number of suspects, from 3 to 6. The default is 4. |
| `--liars N` | Sets exactly how many lie, which is at least 1 and fewer than the suspects. The default is 2. |
| `--seed N` | Makes the same puzzle again. |
| `--from FILE` | Makes the puzzle from your own draft. It can't have `--suspects` or `--liars`. |
| `--out FOLDER` | Saves the pages there, and not in the current folder. |
| `--text` | Prints both pages as text, with a form feed between them, and saves nothing. It can't have `--out`. |
| `--answer` | Prints just the answer, in one line, and saves nothing. It can't have `--text` or `--out`. |

## Print last week's answer
Give `--answer` the options that made the puzzle, which have to include `--seed` or `--from`. It needs
the same `--suspects` and `--liars` too, so compare its case number with the page's. Like the key, it
names only those who must be lying, and says so if there are others. Its warnings and refusals are
otherwise those of `--text`.

    $ tmp/main --seed 1 --answer
    Case 1-4-2: Ben ate the cake. The two liars were Aiko and Caleb.
    $ tmp/main --seed 31 --answer
    Case 31-4-2: Chen ate the cake. The two liars included Abe, but the clues don’t settle who else lied.

## Write your own puzzle
A draft is a UTF-8 file with a story, the rule, and a line for each suspect. The program writes any
statement that you leave as `?`, checks the puzzle, and makes its key.

    $ cat > tmp/draft.txt <<'END'
    The cake was meant for Tom's last day.
    Exactly one suspect ate the cake. Exactly one of the three is lying.
    Priya (she): If Tom is lying, then Zoë ate the cake.
    Tom (he): I didn't eat it.
    Zoë: ?
    END
    $ tmp/main --from tmp/draft.txt --seed 1 --out tmp/this-week
    tmp/this-week/case-own-bb913694-puzzle.svg
    tmp/this-week/case-own-bb913694-key.svg

- A name is 2 to 12 Latin letters, with any accents, and starts with a capital. "(she)" or "(he)"
  chooses the kind of face.
- A statement is "A.", "A, and B.", "If A, then B.", "Either A or B, or both." or "Either A or B,
  but not both." A and B say that a suspect, or "I", "ate the cake", "didn't eat the cake", "is
  lying" or "is telling the truth", and "it" will do for "the cake". Nobody may speak of their own
  honesty, or of one suspect twice.
- The closing question, "Who ate the cake, and who must be lying?", ends a draft. So the story can't
  ask it, and a file of several puzzles is read as its first.
- Any `--text` output is a draft too, so you can start from a case and edit it.
- The case number is `own-` and a checksum of the puzzle's words, so an edited puzzle gets new files.

Without `--seed`, each run fills a `?` afresh, and ends with a line like the one below on standard
error. Keep that seed, since `--answer` needs both it and the draft. If you lose it, type the printed
statement over each `?`.

    whodunit: to make case own-bb913694 again, give --seed 1

## Warnings and errors
A puzzle has a flaw if someone confesses, if a statement can never be true, or if two statements mean
the same. A run without `--seed` skips the few cases that have one. If you give such a case's seed, or
write a flaw in a draft, you still get the puzzle, with a warning on standard error for each flaw.

    $ tmp/main --seed 32 --suspects 3 --liars 1 --answer
    Case 32-3-1: Barry ate the cake. The liar was Amara.
    whodunit: warning: in case 32-3-1, Barry confesses; try another seed

| Exit code | Meaning |
|-|-|
| 0 | The puzzle was made, even if a warning or the seed couldn't be written. |
| 1 | The program couldn't read the draft, save the pages or write its output. |
| 2 | An option is wrong, or `--answer` lacks its seed. |
| 2 | The draft breaks a rule. The error says what's wrong, and on which line if one is at fault. |
| 2 | The draft's words won't fit on the pages, which `--text` and `--answer` don't mind. |
| 3 | Nobody can be guilty, more than one could be, no liar can be named, or the key would need a second guess. |
| 3 | The search found no statements that work in place of the draft's `?`. |

A refused draft saves nothing. If no rule is correct, the error names the last line that starts with
"Exactly", in any capitals, and has "suspect" or "lying" in it. That could be a line of your story.
If there's no such line, it says that the rule is missing.

## Limits
The pages have these limits:
- They have room for an ordinary story of about 500 characters, and for ordinary names of 10 letters,
  in type of 10 px or more. A story wraps only at ordinary spaces.
- They're only made to fit in Helvetica, Arial or Liberation Sans, with the title in Georgia,
  Liberation Serif or Times New Roman. Georgia hasn't been tried. In a wider font, such as DejaVu,
  words may touch the edges of their bubbles.
- A draft that's read back from `--text` may have other faces, since that text leaves out "(she)" and
  "(he)".

Warnings and the search have these:
- Warnings ignore the count of liars, so "Amara is lying, and Cora is lying" gets none even when only
  one lies.
- The search for a `?` gives up within five seconds, after 100,000 tries or after looking for 2,000
  keys. It never gives up if all the statements are `?`.

Reading a draft has these:
- When a bad rule is looked for, "in any capitals" goes for "Exactly" alone. So a rule that's all in
  capitals is said to be missing.
- With no correct rule, the closing question just ends the draft. So a mistyped rule after it isn't
  noticed.
- A file of several puzzles whose first has a bad rule is refused at its first closing question.
- A draft can't be named through a link that's in `--out`'s folder and leads out of it. That's refused
  with "access is denied" and exit code 1, so use the draft's real name.

## How far to trust it
A puzzle's solution is proved to be right. Reading a draft, most of the English, and getting the words
and faces into the output and onto the pages are only tested. The proofs take the meaning of a
statement as given, and don't say that a puzzle is ever found.

### What is proved
Exactly one suspect can be guilty, over every combination of culprit and liars, and the solution names
that one. In any combination that fits, the liars are just those whose statements are false, and
there are exactly as many as were asked for. The solution calls someone a liar, or truthful, just when
that's forced, and it counts the liars among the others correctly.

The search for the key's arguments isn't proved, so every run checks them, and stops before it prints
a key that fails. Each step has to follow from one clue and from what's already known, each innocent
suspect's argument has to end in a contradiction, and the closing argument has to show all that's
forced. That check is proved, and so is the fact that a key that passes never clears the culprit or
accuses anyone wrongly.

A little of the wording is proved too. An "or" statement ends with "or both" or "but not both", as
fits. A key says "Now the liars can be named" just when it has found them all, and "Now some of the
liars can be named" otherwise. The one-line answer opens with the case number and the culprit, and
it's one line unless a name or the case number has a line break.

Once a draft has been read, its puzzle has its story, cast and rule, and each written statement with
its speaker. The check of its statements finds that nobody can be guilty, that more than one could be,
or that no liar can be named, just when that's the first that applies. The other refusals, such as
"the key would need a second guess", aren't proved to be right.

The check for flaws is proved to find just the three kinds above. Every run without `--seed` or
`--from` uses it to check that its puzzle has none. Every run with a draft checks that filling a `?`
adds none, and that no written statement speaks of its speaker's honesty or of one suspect twice. A run
warns just when it has saved, printed or answered a puzzle that has a flaw.

A run shows a seed just when it has filled a `?` without `--seed` and succeeded. It's the seed that
filled that puzzle, and no warning follows it. `--answer` fills a `?` only from the seed that's given.
The same seed and number of suspects give the same names, story and faces, however many lie. Nothing
is saved by `--text` or `--answer`, or when words are found not to fit.

The compiler also checks that only the main module can reach the clock, files or fresh random numbers,
and that the code that draws the puzzle's page never calls the functions that say whether a statement
is true.

### What is only tested
A model of a reader tests that the English matches the logic, including the meaning of "and", "or" and
"if". It solves puzzles of every size from their printed words alone, and checks each step of the key,
the whole answer, the one-line answer and the words and order of the warnings. It also agrees with the
key or the error of 1,600 random drafts, though it takes "a second guess" on trust. A slow model tests
that no argument that uses one clue at a time is shorter than the key's. That only an "or" statement has
that word, and that no name has a line break, are only tested too.

Tests check that a puzzle is found at every size, and that it keeps the other rules in
[NOTES.md](NOTES.md). They pin the text, faces and pages of 22 seeds at each of the 14 sizes, so that
a case number goes on making the same case. They also check that a seed that's shown makes the same
puzzle again, and that `--answer` is about the same puzzle as the key.

Tests check that the pages have just the text's words, that each bubble and face goes with the right
suspect, and that nothing overlaps or leaves the margins. That's by Helvetica's widths, with an
estimate for the title and for any character that Helvetica lacks. The puzzle's picture is the same
whoever is guilty. Over 1,500 puzzles, no name, color or part of a face goes with guilt or lying by
more than chance would allow, though a very slight bias could pass that.

For drafts, tests check that every allowed statement and any `--text` output read back unchanged, that
no line of the story is lost, and that the right mistake and line are reported. They check that a cast
keeps its faces, and that the search gives up in time.

Tests also check the exit codes, that the printed names lead to the pages however their folder is
named, and that a kill, a power cut or a failing disk never leaves a puzzle without its key.

## For programmers
Run `stet prove` for the proofs, and `stet test --scripts` for the tests. The scripts need python3.
[NOTES.md](NOTES.md) has the rules that a change has to keep.

In src/, `puzzle` defines the logic, and `solver` tries every combination. `search` proposes arguments,
`argument` checks them, and `key` puts them together. `maker` draws puzzles until one is good, and
`flaws` finds what to warn of. `draft` and `statement_parser` read a draft, `soundness` judges its
statements, and `filling` writes those that it leaves out. `story`, `wording`, `reasoning` and
`plain_text` supply the English, and `svg`, `portrait`, `puzzle_page` and `key_page` the pictures.
`edition` joins a puzzle to its story and faces. `main` is the command, with its command line in
`options` and its output in `delivery`.

A module's tests are beside it, and the whole command's are in main.tests and a main_*.tests for each
other feature. reader.tests is the model of a reader, and samples.tests has shared puzzles and drafts.

The scripts in test/ try the built program. pages.py checks the pages' words, layout.py that they can
be read, and whos_who.py that they go with the right suspects. drafts.py holds drafts to all three.
folder_names.py checks the names that are printed, and run.sh checks streams, links and exit codes.
