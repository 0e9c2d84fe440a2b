# Notes

## Open questions about the spec
None.

## Rules that must always hold
1. Exactly one suspect can be guilty under the printed rule, and the key names that one.
2. The count of liars is exact: "exactly two" never means "at least two" or "at most two".
3. The key calls someone a liar only if that is forced.
4. Every statement that uses the word "or" makes clear whether both parts may be true.
5. The key rules out every innocent suspect by a real contradiction, and no step uses anything that
   the reader doesn't know yet.
6. The puzzle's page doesn't give the answer away.
7. The same options make the same puzzle, so a lost key can be made again.
8. A key says "Now the liars can be named" just when it goes on to name every liar.
9. A run that succeeds warns just when someone confesses or two statements mean the same.

## Other rules
- The puzzle and its key are two files, each an A4 page.
- There are three to six suspects. At least one of them lies, and at least one doesn't.
- Some suspects' honesty may be unsettled. The key then says "Now some of the liars can be named",
  and ends by saying who is unsettled.
- A statement needn't be essential to finding the culprit.
- The pages need fit only in the fonts that they name.
- Each suspect makes one statement, and lies if it's false as a whole. The culprit may be truthful.
- An "if" is false only when its first part is true and its second is false. The page says so.
- A puzzle has at least one plain statement. With four or more suspects it also has an "and", an
  "or" and an "if", and with three it has two of those.
- Nobody confesses or talks about their own honesty, and no two suspects say the same thing. In a
  new puzzle, nobody confesses or repeats another in other words either, as by clearing everyone
  else or by turning an "if" around.
- Warnings of confessions come first, in the suspects' order. Pairs follow, with the earlier suspect
  named first, ordered by that suspect and then by the other. Three who say the same make three pairs.
- Warnings come after the puzzle is saved or printed, and never on standard output or on a page. A
  run that fails gives only its error.
- Everyone is mentioned, at least one suspect is forced to be lying, and the eliminations use every
  statement and the count of liars.
- Once a culprit is supposed, the key needs no second guess. Puzzles that would need one are
  dropped.
- Under a false supposition, the key only says that someone "would be" lying.
- Suspects who are ruled out by the very same steps share a section of the key.
- The suspects' initials run from A. Names and faces have no bearing on the answer.
- A long key is set in smaller type, so that it's always one page.
- Saving replaces files that have the same case number, which hold the same puzzle.
- The key is saved before the puzzle, and their names are printed once both are saved. A run that
  fails may leave a key without its puzzle, but not a puzzle without its key.
- A saved page's name is printed with one slash before the file's name, however many the folder's
  ends with. The folder's name is printed byte for byte, even if it isn't UTF-8, except that a "/."
  step in it is left out.
