# Notes

## Open questions about the spec
- **What is "a separate page"?** SVG has no pages, so the puzzle and its key are two A4 files. The
  columnist can then run the key a week later.
- **Do the liars have to be unique?** The spec only asks for a unique culprit, so some puzzles leave
  a few speakers unsettled, and the key says so.
- **How many is "a few"?** Three to six, which is what fits on a page. At least one of them lies,
  and at least one doesn't.

## Rules that must always hold
1. Exactly one suspect can be guilty under the printed rule, and the key names that one.
2. The count of liars is exact: "exactly two" never means "at least two" or "at most two".
3. The key calls someone a liar only if that is forced.
4. Every statement that uses the word "or" makes clear whether both parts may be true.
5. The key rules out every innocent suspect by a real contradiction, and no step uses anything that
   the reader doesn't know yet.
6. The puzzle's page doesn't give the answer away.
7. The same options make the same puzzle, so a lost key can be made again.
