# Reviews

## 2027-01-08, at 523f5cc
Two small bugs were found, both in reading a draft. No run gave a wrong culprit, liar or warning,
or panicked.

### Bugs, worst first
Each input is README.md's draft, with its story replaced, run with `--from FILE --seed 1 --text`.

1. **A story's first line is dropped without a word if it resembles the title.**

       Which Suspect Is Lying? Case closed.
       Or so we thought.

   The story should be both lines, joined. NOTES.md says that a title line is the title 'alone or
   with "Case" and a number', and that the story is printed as it was typed. The program exits
   with 0, and its story is just "Or so we thought." The same goes for "Case reopened!". If such a
   line is the whole story, it exits with 2 and "the story is missing".

2. **A story that asks the closing question gets an error about something else.**

       Who ate the cake, and who must be lying? Read on.

   Refusing it is right, but README.md promises that the error "says what's wrong". The program says
   "the rule is missing; it has to be a line like …", though a correct rule is on the next line.
   README.md doesn't say that this question ends a draft, so the columnist has nothing to go on.
   With a line break inside the question, the error is right: "the story can’t ask …".

### For the owner to decide
- **A `?` that's filled without `--seed` has no seed to give next week.** README.md's own
  `--from draft.txt --out tmp` never shows the seed that it drew, and `--answer` then "needs the
  --seed that filled it". A guess answers another puzzle: seeds 1 to 30 give 18 cases of that draft,
  some with Priya guilty and some with Zoë, and only the case number shows it. The answer, or a lost
  key, can be had by typing the printed statement over the `?`, but nothing says so.
- **The warnings ignore the count of liars,** as NOTES.md says. In case 6-3-1 exactly one is lying,
  and Bola says "Amara is lying, and Cora is lying." That can't be true under the printed rule, and
  there's no warning. Of seeds 1 to 500 at that size, 20 have no warning, though under the rule a
  statement can't be true or two mean the same.
- **Saving a draft that was read back from `--text` replaces its pages with other faces.** README.md's
  draft with `--seed 1` is case own-bb913694 both ways, but the text has lost "(she)" and "(he)".
  NOTES.md names the gap. A key that's made again this way may not match the printed puzzle's faces.
- **The one-line answer when some liars are unsettled** is still NOTES.md's open question. It came up
  in 110 of 9,053 puzzles, and was true each time.

### What was tried
- 3,000 seeds over all sizes, some near the largest, and 9,000 random drafts, a third of them with a
  `?`, against a solver written for this review. It checked the culprit, the liars, `--answer`, the
  warnings and their order, reading `--text` back, the checksum, and each refusal of a finished
  draft, including "a second guess". Every puzzle's pages were saved and parsed as XML.
- For 76 drafts with one `?` on which the search gave up, every statement that could go there. None
  was a usable filling.
- Names such as If, Either and NAME, accents typed apart, markup, control characters, other line
  endings and encodings, a draft twice over, a text cut at each of its first 700 bytes, and a story
  of 10 MB.
- Piping the program into itself, a slow pipe, links to drafts, folders and pages, odd folder names,
  full or closed output, wrong options, and 20 runs that save the same case at once.
- A search for the longest key with six names of ten letters, which still fitted, and the text of
  786 pages measured in Chromium. Text overlapped only for a name with 20 accents on one letter.
