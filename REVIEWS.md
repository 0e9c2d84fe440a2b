# Reviews

## 2027-01-08, at 523f5cc
Two small bugs were found, both in reading a draft. No run gave a wrong culprit, liar or warning,
or panicked.

### Bugs, worst first
Each input is README.md's draft, with its story replaced, run with `--from FILE --seed 1 --text`.

1. **A story's first line is dropped without a word if it resembles the title.**

       Which Suspect Is Lying? Case closed.
       Or so we thought.

   The story should be both lines, joined. NOTES.md says that a title line is the title 'alone or
   with "Case" and a number', and that the story is printed as it was typed. The program exits
   with 0, and its story is just "Or so we thought." The same goes for "Case reopened!". If such a
   line is the whole story, it exits with 2 and "the story is missing".

2. **A story that asks the closing question gets an error about something else.**

       Who ate the cake, and who must be lying? Read on.

   Refusing it is right, but README.md promises that the error "says what's wrong". The program says
   "the rule is missing; it has to be a line like …", though a correct rule is on the next line.
   README.md doesn't say that this question ends a draft, so the columnist has nothing to go on.
   With a line break inside the question, the error is right: "the story can’t ask …".

### For the owner to decide
- **A `?` that's filled without `--seed` has no seed to give next week.** README.md's own
  `--from draft.txt --out tmp` never shows the seed that it drew, and `--answer` then "needs the
  --seed that filled it". A guess answers another puzzle: seeds 1 to 30 give 18 cases of that draft,
  some with Priya guilty and some with Zoë, and only the case number shows it. The answer, or a lost
  key, can be had by typing the printed statement over the `?`, but nothing says so.
- **The warnings ignore the count of liars,** as NOTES.md says. In case 6-3-1 exactly one is lying,
  and Bola says "Amara is lying, and Cora is lying." That can't be true under the printed rule, and
  there's no warning. Of seeds 1 to 500 at that size, 20 have no warning, though under the rule a
  statement can't be true or two mean the same.
- **Saving a draft that was read back from `--text` replaces its pages with other faces.** README.md's
  draft with `--seed 1` is case own-bb913694 both ways, but the text has lost "(she)" and "(he)".
  NOTES.md names the gap. A key that's made again this way may not match the printed puzzle's faces.
- **The one-line answer when some liars are unsettled** is still NOTES.md's open question. It came up
  in 110 of 9,053 puzzles, and was true each time.

### What was tried
- 3,000 seeds over all sizes, some near the largest, and 9,000 random drafts, a third of them with a
  `?`, against a solver written for this review. It checked the culprit, the liars, `--answer`, the
  warnings and their order, reading `--text` back, the checksum, and each refusal of a finished
  draft, including "a second guess". Every puzzle's pages were saved and parsed as XML.
- For 76 drafts with one `?` on which the search gave up, every statement that could go there. None
  was a usable filling.
- Names such as If, Either and NAME, accents typed apart, markup, control characters, other line
  endings and encodings, a draft twice over, a text cut at each of its first 700 bytes, and a story
  of 10 MB.
- Piping the program into itself, a slow pipe, links to drafts, folders and pages, odd folder names,
  full or closed output, wrong options, and 20 runs that save the same case at once.
- A search for the longest key with six names of ten letters, which still fitted, and the text of
  786 pages measured in Chromium. Text overlapped only for a name with 20 accents on one letter.

## 2027-01-08, at 1f8597f
A second review of the same code, which looked where the first didn't. It found two more small bugs.
In both, a draft is rightly refused with exit code 2, but the error blames something that's correct.
It saw no wrong answer, lost data or panic.

### Bugs, worst first
1. **A missing quotation mark is reported as some other mistake.** Save `--seed 1 --text` to a file,
   delete the last character of line 7, as is easily done in editing it, and run `--from FILE --text`.

       Aiko: “Either Ben didn’t eat the cake or Delia is lying, but not both.

   The error should name the quotation mark. NOTES.md says that a statement has both or neither, and
   README.md that the error "says what's wrong". The program asks for what the line already has:

       whodunit: line 7: an “or” has to be written “Either A or B, or both.” or “Either A or B, but not both.”

   The same slip on line 10 gives `““Caleb” isn’t one of the suspects`, and on line 8 it gives the
   list of forms. None mentions quotation marks.

2. **A line of the story is blamed for a bad or missing rule.** Run this with `--seed 1 --text`:

       Nobody knows exactly who is lying.
       One suspect ate the cake. One of the three is lying.
       Priya (she): If Tom is lying, then Zoë ate the cake.
       Tom (he): I didn't eat it.
       Zoë: ?

   The error should name line 2, or say "the rule is missing", as it does if "exactly" is taken out
   of the story. README.md says that it tells "on which line". The program says "line 1: the rule
   needs three to six suspects and fewer liars, …", and says the same if line 2 is deleted. Line 1
   is a good story, and is accepted once the rule is right.

### For the owner to decide
- **`--answer` with a forgotten `--liars` looks right, and usually isn't.** Case 1-4-1's culprit is
  Delia, but `--seed 1 --answer` says that Ben ate the cake. The names are the same, so only the case
  number and the count of liars show the slip. The culprit differs for 145 of seeds 1 to 200. The
  printed case number can't be given instead: `--seed 1-4-2` is a wrong option.
- **A file of several weeks is answered for the oldest, with no warning.** After `--seed 1 --text >> F`
  and `--seed 2 --text >> F`, `--from F --answer` names Ben, though last week's culprit is Abe. That
  follows from ignoring all that comes after the closing question, which README.md doesn't mention.
- **A story wraps only at ordinary spaces.** One of 48 Japanese characters "won’t fit on the page",
  and nor will three short English sentences that were pasted with no-break spaces.
- **The pages don't ask a browser for A4 paper.** Printed from Chromium with its default, US Letter,
  each takes two sheets.

### What was tried
- About 25,900 drafts made by blanking statements of a sound puzzle, so that a filling was known.
  Three weren't filled, and in each the known statement is true whatever happened, which NOTES.md
  rules out. With 3,200 other random drafts, 660 searches gave up, and none took over 0.5 s.
- Seeds 1 to 2,000 at every size, for ways to guess the culprit without reasoning. A place in the
  lineup is no real help. Picking whoever is most often accused, or cleared, gains at most 13 points
  on chance: 33% against 20% with five suspects and three liars. Seeds 1 to 52 never repeat a
  lineup's statements, and no seed was slow.
- Every character up to U+1FFFF in a story, through `--text`, reading it back, and the page's XML.
  Each was kept, or refused as a control character, but a tab or a lone CR is a space on the page.
- About 40 slips in typing a statement or the rule, other ways to write a seed, repeated and empty
  options, file names with wildcards and the like, a folder in a page's place, and a current folder
  that's been deleted.
- A climb through 1.5 million drafts towards the longest key, with six wide names of ten letters.
  None was refused for its size. Six pages were looked at in Chromium, with a crowded key, a story of
  500 characters, emoji, Hebrew words and Vietnamese names.
