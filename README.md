# Bumps in a Surfboard

This command checks a surfboard's design before you send it to be cut. It looks for unintended bumps in the outline, the bottom curve, the foil and the cross sections, and for a place where the board fits inside your foam blank. For each fault, it tells you the distance from the tail and which line of your file to check.

## Checking a board
Build the command, and give it a board's file and a blank's:

    stet release -o out/bumps
    out/bumps examples/shortboard.txt examples/blank.txt

```text
No bumps over 1/32".

It fits the blank, in this position:
  the board's baseline starts 2 7/64" from the blank's tail, on its stringer
  it's 25/64" above the blank's baseline at the tail, and 27/64" at the nose
Foam to spare, beyond what's required:
  tail 1 31/32", nose 1 49/64", rails 47/64", bottom 5/64", deck 5/64"
```

Leave out the blank to look only for bumps. Here one digit has been dropped from the outline:

    sed 's|8 29/32|8 9/32|' examples/shortboard.txt > out/typo.txt
    out/bumps out/typo.txt

```text
1 bump over 1/32":
  48" from the tail: reversal in the outline between 42" and 54", 13/32" deep
    check line 12 (48", 8 9/32"): it leaves 39/64" less foam than the curve through its neighbors
```

The line to check is usually the row without which the curve is fairest. Mend it, and run the check again.

The command exits with 0 if all is well, 1 for a fault, and 2 for input that it can't use. It exits with 3 if the report couldn't be written, and 141 if its reader closed the pipe.

### The board's file
Start from [the example](examples/shortboard.txt). Write lengths in inches, or in feet and inches, such as `7 3/16`, `7-3/16"`, `-1/8`, `7.25` or `6'2 1/2"`. Commas separate the cells of a row, and `#` starts a comment.

| Heading | Each row | Order |
|-|-|-|
| `outline` | distance from the tail, **half**-width | from 0 to the nose |
| `bottom` | distance from the tail, height above a straight baseline | from 0 to the nose |
| `foil`, if you like | distance from the tail, thickness on the stringer | from 0 to the nose |
| `section DISTANCE`, one or more | distance from the stringer, height above the bottom curve | from `0, 0` round the rail to `0, THICKNESS` |

Give a foil, or else sections at the tail and the nose. With a foil, the sections give the shape, which is scaled in height about the bottom curve to the foil's thickness.

Bumps of up to 1/32" are taken for rounding. To change that, add a line such as `tolerance 1/16`, with the finest mark that you measured to.

End a row with a mark to say that it's deliberate:
- `, corner` allows a sharp turn. A wing has two corners, and a vee has one at `0, 0`.
- `, hollow` on any row inside a hollow covers all of it.
- `, flat` allows a straight run, but not a dent in it. The board is straight between two neighboring `flat` rows.

### The blank's file
Each row of [the blank](examples/blank.txt) has a distance from its tail, its **full** width, the height of its bottom, and its thickness. You also have to say how much foam to leave. `foam 1/8` sets that all round, and a line such as `foam deck 1/4` sets it for the `tail`, `nose`, `rails`, `bottom` or `deck`.

Add `tape 1/16` to get a position on the marks of your tape, which may be up to 1" apart. The board goes to the nearest marks that leave enough foam, or else to the nearest of all, and is judged there. If it would fit without the tape, the report names the tape's line.

### What the report means
There are three kinds of bump:
- A **reversal** is a dent that a straightedge would bridge.
- A **flat spot** is a run that's straight, or nearly, between two curves.
- A **kink** is a row that turns over three times as sharply as both of its neighbors.

A section can also be **wider than the outline**, or **thicker or thinner than the foil**, by more than the tolerance. Or the straight edges between its rows can **cross**. No mark excuses these faults.

To find **the fit**, the command samples smooth curves through your rows, every 1/4" and at every measurement. It then slides, lifts and tilts the board in the blank. If nothing fits, it gives the closest position, and each run of the board that lacks foam there. Too much rocker usually shows at the tail, the middle and the nose at once.

## Limits
**Measurements**
- A length may be up to 100 feet, with halves down to 1/1024, thirds, or nine decimal places. One such as 1/7 is refused.
- A dense scan with a very fine tolerance can take half a minute.

**Faults that can be missed**
- Nothing inside a marked hollow is checked for bumps, so check those rows yourself.
- A flat spot or a kink has to bend less than half, or more than twice, as sharply as both sides, even after allowing for rounding. To see a slighter one, measure more finely and lower the tolerance.
- A slight flat spot, or a corner that shows only with rows 6" apart, can be lost when true rows are added.
- A corner that falls between two rows may not be found. A kink also needs two more rows on each side. In a section, the closer the rows are, the sharper it has to be.
- A section's width is checked only where the outline has a row at its very distance. The same goes for its thickness and the foil.

**Bumps that you may not have**
- Rounding both numbers of the rows on a slope can leave a dent of up to 1.42 tolerances, which is reported.
- A curve that's already uneven may get a flat spot or a kink only once it's rounded.
- A rocker that all but stops bending can be called a flat spot, and a tight, smooth turn can be called a kink. A mark excuses either.

**The line to check**
- With few rows, as in most sections, the wrong row may be a neighbor of the one that's named.
- Among close rows, a typo beside the tail or the nose can be blamed on the end row.
- Up to three wrong rows side by side are traced. With more, or with wrong rows that aren't neighbors, a right row may be named.
- Mending the middle one of three wrong rows leaves two that aren't neighbors, so the mended row may be named again.
- A section that's typed too thin can be reported as a foil that's too thick.

**The shapes that are fitted**
- A long gap between rows beside a short one can swell the board by inches, and so can a change of shape between sections, whatever their corners. Space rows and sections fairly evenly.
- With no foil, the board gets no thinner past its end sections, and no thicker either.
- In a section, a belly or a crown beside a corner needs a row of its own.
- The blank is taken to be square-edged, level from side to side, and straight between its rows. Allow for a domed deck in its thickness.

**The position**
- The board is tilted by at most 30 degrees, and is never turned end for end, rolled or moved off the blank's stringer.
- A fit with less than 1/32" to spare can be missed. The search goes in steps of 1/64", so a roomier one can be missed too if the board is wedged against faces that slope by over 45 degrees, or stands more than half its length from its own baseline.
- In a long blank, a fit needn't be the roomiest. The closest misfit is the best that a quick search found, and another position may lack a little less.
- With no tape, a snug position can be too fine to measure, such as `533800829/1500000000"`.
- With a tape, only 16 marks each way from one position are tried. So a snug board may not fit on a coarse tape, even if it would further along the blank.

## What is proved
These hold for any run that finishes:
- **Lengths.** A length that's accepted is exactly what was written.
- **Marks.** Each row is what its line says, and keeps its mark on its curve. No `corner` or `hollow` row lies inside a reported bump, or is blamed for one. Nor does a `flat` row, unless the bump is a reversal.
- **Hollows.** A `hollow` mark inside a hollow covers all of it. A hollow is covered only by a mark inside it or on its rim, and a rim between two hollows counts only on the stringer.
- **Dents.** A gap under the straightedge that's deeper than the tolerance is found as a reversal, and the board then has a fault. The straightedge stops at each marked corner or hollow, and can miss a dent in a section that crosses itself.
- **Flat spots.** From 1/8" down, a flat spot that's found at one tolerance is overlapped by a bump at half that tolerance.
- **Sections.** A section is found to cross itself exactly when two of its edges cross, and the first crossing is the one that's found. It's found thicker or thinner exactly when the foil's row at its distance differs by more than the tolerance. Either way, the board has a fault.
- **Corners in a section.** Between a corner and the next row, the fitted section stays between their two heights.
- **The foil.** At each of its rows, the deck is sampled on the stringer exactly that thickness above the bottom curve. Between two rows it's at least as high as the thinner, unless the fitted foil swells to over 100 feet.
- **The fit.** The verdict is "fits" exactly when the one position that comes with it leaves the required foam at every sampled point. "Doesn't fit" doesn't prove that no other position would do.
- **The tape.** The position's three numbers are each on a mark. If any marks that are tried leave the foam, so do those that are chosen. A misfit is blamed on the tape, and on no row, exactly when the position before going to the marks leaves the foam.

The command also reads no file but those that it's given, which is checked as it runs.

## What is only tested
The proofs rest on these steps, which are only tested:
- **Reading** splits a file into lines and cells, accepts any proper length, and files each row under its heading. It also reads the tolerance, each section's distance and all of the blank's file.
- **The straightedge** plots the rows, finds where the hollows are and measures their depth. It's compared with a model that tries every pair of rows.
- **Sampling** fits the curves, takes points from them and moves those into the blank.
- **Printing** lists each fault with the right words, gives the position exactly and sets the exit code.

These rules are only tested too, many of them on drawn curves and blanks:
- Flat spots, kinks and sections that are too wide are found, and every reversal is a real gap. The foil is treated just as the outline is.
- Rounding a fair curve makes no bumps. Adding rows hides no corner that shows with rows 3" apart. A flat spot keeps its size and its line at a finer tolerance.
- A mark on a hollow's rim covers the hollow.
- Each fault has the right distance, line and amount of foam.
- A run between two `flat` rows is sampled straight. A foil scales the whole shape, and nothing on the stringer is sampled higher than it says.
- A fit with 1/32" to spare is found wherever along the blank it lies.
- A tape starts from the position that you'd get without it, tries the right marks, and reports the nearest that fit.

[NOTES.md](NOTES.md) has the rules that must always hold, and the finer ones that this page leaves out.
