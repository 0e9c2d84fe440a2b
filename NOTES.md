# Notes

## Rules that must always hold
1. Exactly one suspect can be guilty in any puzzle that's printed, even a draft's, and the key names
   that one.
2. The count of liars is exact: "exactly two" never means "at least two" or "at most two".
3. The key and the one-line answer call someone a liar only if that is forced. A key says "Now the
   liars can be named" just when it goes on to name every liar.
4. Every statement that uses the word "or" makes clear whether both parts may be true.
5. The key rules out every innocent suspect by a real contradiction, and no step uses anything that
   the reader doesn't know yet.
6. The puzzle's page doesn't give the answer away.
7. The same seed, whether it was given or shown, makes the same case number, text and pages from the
   same options and draft, on any machine. So a lost key can be made again.
8. `--answer` saves nothing. It prints one line, with the same case number and culprit as the full key
   for the same options.
9. A run that succeeds warns just when someone confesses, a statement can never be true, or two
   statements mean the same.
10. All that the columnist wrote is printed. Every statement has its speaker and its meaning unchanged,
    and every line before the rule, but for blank lines and a title, is in the story as it was typed.
11. Any `--text` output, read back as a draft, gives the same text again, except that a seed's case
    number becomes an `own-` one.
12. The program may read nothing but its draft and the places where it saves.

## Other rules

### Puzzles and keys
- Each suspect makes one statement, and lies if it's false as a whole. The culprit may be truthful.
  An "if" is false only when its first part is true and its second is false. The page says so.
- A puzzle from a seed, or from a draft of all `?`, has at least one plain statement. With four or
  more suspects it also has an "and", an "or" and an "if", and with three it has two of those.
  Everyone is mentioned, and the eliminations use every statement and the count of liars, though a
  statement needn't be essential.
- In a statement that the program writes, speakers say of themselves only that they're innocent. No
  two such statements have the same words. A `?` is never filled with something that's true whatever
  happened.
- At least one suspect is forced to be lying, and once a culprit is supposed, the key needs no second
  guess. If anyone's honesty is unsettled, the key ends by saying whose.
- Under a false supposition, the key only says that someone "would be" lying.
- Suspects who are ruled out by the very same steps share a section of the key.
- Without a draft, the suspects' initials run from A.

### Warnings
- A flaw goes by meaning, so clearing everyone else is a confession, and turning another's "if" around
  says the same thing. A statement that can never be true is one that's false whoever ate the cake and
  whoever lies, and it isn't a confession.
- Warnings of confessions and of statements that can never be true come first, together in the
  suspects' order. Pairs follow, with the earlier suspect named first, ordered by that suspect and
  then by the other. Three who say the same make three pairs. Two statements that can never be true
  are a pair too.
- Warnings come after the puzzle is saved or printed, and never on a page. A draft's don't say "try
  another seed". A run that fails gives only its error.

### Pages and files
- A long key is set in smaller type, so that it's always one page. So are a long story, a long name
  and a statement that would take over two lines.
- Saving replaces files that have the same case number, which hold the same puzzle.
- The key is saved before the puzzle, so a run that fails may leave a key alone. Their names are
  printed once both are saved.
- A saved page's name is printed with one slash before the file's name, however many the folder's
  ends with. The folder's name is printed byte for byte, even if it isn't UTF-8, except that a "/."
  step in it is left out.

### Drafts
- A title line is "Which Suspect Is Lying?", alone or with "Case" and a case number. That's one word
  that starts with 0 to 9 or `own-`, and any kind of space ends a word. Only the first line that
  isn't blank can be a title.
- A byte-order mark is ignored. A line that isn't UTF-8 breaks the rules, and so exits with 2.
- "Line N" counts every line of the file, and only one mistake is reported. The first line with the
  closing question wins if it's before the file's first correct rule. A mistake in the names or in
  their count comes before one in a statement, and any mistake before `--answer`'s need for a seed.
- The story can't be empty. Nor can its lines, once joined, be a rule or contain the closing
  question, since that couldn't be read back.
- A story with a control character that SVG can't hold is refused with exit code 2, except with
  `--text` or `--answer`.
- An accent may be typed as a separate character, and it's the same name either way. A name is
  printed as it's spelled before its colon. Names that differ only in their capitals are different.
- A statement needs its capitals, commas and full stop. Speakers may call themselves by name, which
  is printed as "I".
- A statement or a `?` has a double quotation mark, straight or curly, at both ends or at neither. One
  at just one end, whichever way it curls, is reported before any other mistake in that statement. If
  there are two and one curls the wrong way, they're read as part of the statement.
- The faces depend only on the names and their "(she)" or "(he)", in whatever order. A suspect with
  neither gets a face that could be anyone's. Those marks don't change the case number.
- A seed gives the same filling, or gives up, with or without `--text` or `--answer`.
- `--answer` asks for `--seed` only if a statement is `?`, and not for a question mark in the story.
  It asks before any filling is tried.
