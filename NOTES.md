# Notes

## Rules that must always hold
1. Exactly one suspect can be guilty under the printed rule, and the key names that one.
2. The count of liars is exact: "exactly two" never means "at least two" or "at most two".
3. The key calls someone a liar only if that is forced, and so does the one-line answer.
4. Every statement that uses the word "or" makes clear whether both parts may be true.
5. The key rules out every innocent suspect by a real contradiction, and no step uses anything that
   the reader doesn't know yet.
6. The puzzle's page doesn't give the answer away.
7. The same options make the same puzzle, so a lost key can be made again.
8. A key says "Now the liars can be named" just when it goes on to name every liar.
9. A run that succeeds warns just when someone confesses, a statement can never be true, or two
   statements mean the same.
10. Every statement that the columnist wrote is printed with its speaker and its meaning unchanged.
11. A draft is printed only if exactly one suspect can be guilty.
12. Any `--text` output, read back as a draft, gives the same text again, except that a seed's case
    number becomes an `own-` one.
13. `--answer` prints one line, with the same case number and culprit as the full key for the same
    options.
14. `--answer` saves nothing.
15. The program may read nothing but its draft and the places where it saves.
16. The seed that a run shows makes the same case number, text and pages from the same draft, and
    `--answer` answers that puzzle.
17. Every line before the rule, but for blank lines and a title, is in the printed story.

## Other rules
- The puzzle and its key are two files, each an A4 page.
- There are three to six suspects. At least one of them lies, and at least one doesn't.
- Some suspects' honesty may be unsettled. The key then says "Now some of the liars can be named",
  and ends by saying who is unsettled.
- A statement needn't be essential to finding the culprit.
- The pages need fit only in the fonts that they name.
- Each suspect makes one statement, and lies if it's false as a whole. The culprit may be truthful.
- An "if" is false only when its first part is true and its second is false. The page says so.
- A new puzzle has at least one plain statement. With four or more suspects it also has an "and", an
  "or" and an "if", and with three it has two of those.
- Nobody talks about their own honesty. Unless the columnist wrote it, nobody confesses, and no two
  suspects say the same thing. In a new puzzle, nobody confesses or repeats another in other words
  either, as by clearing everyone else or by turning an "if" around.
- A statement that can never be true isn't a confession. It's one that's false whoever ate the cake
  and whoever lies.
- Warnings of confessions and of statements that can never be true come first, together in the
  suspects' order. Pairs follow, with the earlier suspect named first, ordered by that suspect and
  then by the other. Three who say the same make three pairs. Two statements that can never be true
  are a pair too.
- Warnings come after the puzzle is saved or printed, and never on standard output or on a page. A
  run that fails gives only its error.
- At least one suspect is forced to be lying. In a new puzzle, everyone is mentioned, and the
  eliminations use every statement and the count of liars.
- Once a culprit is supposed, the key needs no second guess. Puzzles that would need one are
  dropped.
- Under a false supposition, the key only says that someone "would be" lying.
- Suspects who are ruled out by the very same steps share a section of the key.
- Without a draft, the suspects' initials run from A. Names and faces have no bearing on the answer.
- A long key is set in smaller type, so that it's always one page. So are a long story, a long name
  and a statement that would take over two lines. Words "won't fit" if they'd need less than 10 px.
- Saving replaces files that have the same case number, which hold the same puzzle.
- The key is saved before the puzzle, and their names are printed once both are saved. A run that
  fails may leave a key without its puzzle, but not a puzzle without its key.
- A saved page's name is printed with one slash before the file's name, however many the folder's
  ends with. The folder's name is printed byte for byte, even if it isn't UTF-8, except that a "/."
  step in it is left out.

### Drafts
- A title line is "Which Suspect Is Lying?", alone or with "Case" and a case number. That's one word
  that starts with 0 to 9 or `own-`, and any kind of space ends a word. Only the first line that
  isn't blank can be a title.
- A byte-order mark is ignored. A line that isn't UTF-8 breaks the rules, and so exits with 2.
- "Line N" counts every line of the file. Only one mistake is reported, and one in the names or in
  their count comes before one in a statement.
- The story can't be empty. Nor can its lines, once joined, be a rule or contain the closing
  question, since that couldn't be read back.
- If a line has the closing question before the file's first correct rule, the error names the first
  such line, ahead of any other mistake. With no correct rule at all, the question just ends the
  draft, so no line after it is blamed for the rule.
- The story is printed as it was typed. If it has a control character that SVG can't hold, it's
  refused with exit code 2, except with `--text` or `--answer`.
- An accent may be typed as a separate character, and it's the same name either way. A name is
  printed as it's spelled before its colon. Names that differ only in their capitals are different.
- A statement needs its capitals, commas and full stop, and has both quotation marks or neither.
  Speakers may call themselves by name, which is printed as "I".
- A quotation mark is a double one, straight or curly. One at just one end of a statement or a `?`,
  whichever way it curls, is reported before any other mistake in that statement.
- The faces depend only on the names and their "(she)" or "(he)", in whatever order. A suspect with
  neither gets a face that could be anyone's. Those marks don't change the case number.
- A `?` is never filled with something that's true whatever happened.
- A seed gives the same filling, or gives up, on any machine, and with or without `--text` or
  `--answer`.
- `--answer` asks for `--seed` only if a statement is `?`, and not for a question mark in the story.
  A mistake in the draft is reported before that, and no filling is tried.
