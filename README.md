# Bumps in a Surfboard

Checks a surfboard's outline, bottom curve and cross sections for unintended bumps, and looks for a place where the board fits inside a foam blank.

    stet release -o out/bumps
    out/bumps examples/shortboard.txt examples/blank.txt

```text
No bumps over 1/32".

It fits the blank, in this position:
  the board's baseline starts 2 7/64" from the blank's tail, on its stringer
  it's 25/64" above the blank's baseline at the tail, and 27/64" at the nose
Foam to spare, beyond what's required:
  tail 1 31/32", nose 1 49/64", rails 47/64", bottom 5/64", deck 5/64"
```

Leave out the blank to look only for bumps. Here one digit has been dropped:

    sed 's|8 29/32|8 9/32|' examples/shortboard.txt > out/typo.txt
    out/bumps out/typo.txt

```text
1 bump over 1/32":
  48" from the tail: reversal in the outline between 42" and 54", 13/32" deep
    check line 12 (48", 8 9/32"): it leaves 39/64" less foam than the curve through its neighbors
```

It exits with 0 if all is well, 1 for a bump or a board that doesn't fit, 2 for input that it can't use, and 3 if the report couldn't be written.

## The files
Lengths are in inches, or feet and inches: `7 3/16`, `7-3/16"`, `-1/8`, `7.25`, `6'2 1/2"`. Commas separate the cells of a row, and `#` starts a comment.

**The board** ([example](examples/shortboard.txt)) has rows under these headings:

| Heading | Each row | Order |
|-|-|-|
| `outline` | distance from the tail, **half**-width | from 0 to the nose |
| `bottom` | distance from the tail, height above a straight baseline | from 0 to the nose |
| `section DISTANCE`, one or more | distance out from the stringer, height above the bottom curve | from `0, 0` along the bottom, round the rail, and back along the deck to `0, THICKNESS` |

- End a row with `, corner`, `, hollow` or `, flat` to mark it as deliberate. One mark covers a whole hollow. A wing has two corners, and a vee is a corner at `0, 0`.
- `tolerance 1/16` ignores bumps up to that size. Set it to the finest mark that you measured to. It's 1/32 otherwise.
- Give sections at the tail and the nose if you can. Past the end sections, the board is taken to get no thinner.

**The blank** ([example](examples/blank.txt)) has rows of distance from its tail, **full** width, height of its bottom, and thickness. It's taken to be a square-edged slab that's straight from row to row, so allow for a domed deck in the thickness. `foam 1/8` says how much has to be left all round, and `foam deck 1/4` sets one of `tail`, `nose`, `rails`, `bottom` and `deck`.

## What it looks for
- A **reversal** is a dent that a straightedge would bridge.
- A **flat spot** is a run that's straight, or nearly, between two curves. A straight run into the tail, into a mark or across the stringer isn't one.
- A **kink** is a point that turns over three times as sharply as both of its neighbors, so it takes two more rows on each side to see one. The apex of a rail isn't one.

The line to check is the measurement without which the curve is fairest. With few rows, as in most sections, the wrong one may be its neighbor.

For the fit, smooth curves through the measurements are sampled every 1/4" at 34 points round each half of the board, and at every measurement. The board is slid, lifted and tilted, with its stringer on the blank's.

## How sure it is
**Proved:**
- No marked point lies inside a bump that's found, or is blamed for one. Reading the marks, carrying them onto the curves and spreading one over its hollow are only tested.
- Turning a numerator and a denominator into a length rounds nothing, and accepts every sixty-fourth up to 100 feet. Picking them out of the text, and adding up feet, inches and fraction, are only tested.
- The verdict is "fits" exactly when the one position that comes with it leaves the required foam at every sampled point. Reading the blank, sampling the board, moving its points to that position and printing the position are only tested.

**Only tested:** that a dent deeper than the tolerance is found, that rounding an arc makes no bumps, the flat spots and kinks, the fitted curves, and which distance and line a fault names. So is the search, which could miss a very tight fit.
