# Which Suspect Is Lying

Somebody ate the office cake. This command makes a new logic puzzle about it each time it's run, as
two A4 pages of SVG. One has the suspects and their speech bubbles. The other is the key, which
rules out each innocent suspect by a short contradiction, and then names those who must be lying.

    stet build                                  # writes tmp/main
    tmp/main --out tmp/this-week                # a new puzzle: four suspects, and exactly two lie
    tmp/main --suspects 6 --liars 3 --out tmp   # a harder one
    tmp/main --seed 1 --text                    # prints case 1-4-2 and its key as text

| Option | Meaning |
|-|-|
| `--suspects N` | 3 to 6, and 4 by default |
| `--liars N` | Exactly how many lie: at least 1, fewer than the suspects, and 2 by default |
| `--seed N` | Makes the same puzzle again. A page's case number is SEED-SUSPECTS-LIARS |
| `--out FOLDER` | Where to save case-NUMBER-puzzle.svg and case-NUMBER-key.svg, if not in the current folder |
| `--text` | Prints both pages as text, with a form feed between them, and saves nothing |

It exits with 2 for a wrong option, and with 1 if it can't save or print.
[test/seed-1.txt](test/seed-1.txt) is a whole puzzle with its key.

## How far to trust it
**Proved,** of the puzzle before it's put into words:
- Exactly one suspect can be guilty, over every combination of culprit and liars, and the solution
  names that one.
- In any combination that fits, the liars are just those whose statements are false, and there are
  exactly as many as were asked for.
- The solution calls someone a liar if that's forced, and only then. The same goes for truthful.

It's also proved that both kinds of "or" statement end with "or both" or "but not both", as fits.

**Checked on every run:** each step of the key follows from one clue and from what's already known,
each innocent suspect's argument ends in a contradiction, and the closing argument reaches all that's
forced. The check is proved never to pass a step that could be wrong when its supposed culprit is
guilty, so a key never clears the culprit, and its closing argument never accuses anyone wrongly.

**Only tested:**
- The truth tables of "and", "or" and "if", which the proofs take as given.
- That the English matches the logic, and that no other statement has the word "or". A model of a
  reader solves puzzles from their printed words alone, and checks each sentence of the key.
- That the SVG pages say the same as the text, that the key fits in legible type, and that the
  puzzle's page has nothing from the key.
- That the search finds a puzzle at every size, and that a seed repeats it. That its arguments are
  the shortest of their kind is only tried on an example.

## The code
In src/, `puzzle` defines the logic, and `solver` tries every combination. `search` proposes
arguments, `argument` checks them, and `key` puts them together. `maker` draws puzzles until one is
good. `story`, `wording` and `reasoning` supply the English, and `portrait`, `puzzle_page` and
`key_page` the pictures.
