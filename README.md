# Bumps in a Surfboard

Checks a surfboard's outline, bottom curve, foil and cross sections for unintended bumps, and looks for a place where the board fits inside a foam blank.

    stet release -o out/bumps
    out/bumps examples/shortboard.txt examples/blank.txt

```text
No bumps over 1/32".

It fits the blank, in this position:
  the board's baseline starts 2 7/64" from the blank's tail, on its stringer
  it's 25/64" above the blank's baseline at the tail, and 27/64" at the nose
Foam to spare, beyond what's required:
  tail 1 31/32", nose 1 49/64", rails 47/64", bottom 5/64", deck 5/64"
```

Leave out the blank to look only for bumps. Here one digit has been dropped:

    sed 's|8 29/32|8 9/32|' examples/shortboard.txt > out/typo.txt
    out/bumps out/typo.txt

```text
1 bump over 1/32":
  48" from the tail: reversal in the outline between 42" and 54", 13/32" deep
    check line 12 (48", 8 9/32"): it leaves 39/64" less foam than the curve through its neighbors
```

It exits with 0 if all is well, 1 for a bump, a fault in a section or a board that doesn't fit, 2 for input that it can't use, 3 if the report couldn't be written, and 141 if its reader closed the pipe.

## The files
Lengths are in inches, or feet and inches: `7 3/16`, `7-3/16"`, `-1/8`, `7.25`, `6'2 1/2"`. Commas separate the cells of a row, and `#` starts a comment.

**The board** ([example](examples/shortboard.txt)) has rows under these headings:

| Heading | Each row | Order |
|-|-|-|
| `outline` | distance from the tail, **half**-width | from 0 to the nose |
| `bottom` | distance from the tail, height above a straight baseline | from 0 to the nose |
| `foil`, if you like | distance from the tail, thickness on the stringer | from 0 to the nose |
| `section DISTANCE`, one or more | distance out from the stringer, height above the bottom curve | from `0, 0` along the bottom, round the rail, and back along the deck to `0, THICKNESS` |

- End a row with `, corner`, `, hollow` or `, flat` to mark it as deliberate. A wing has two corners, and a vee is a corner at `0, 0`.
- Mark a hollow on a row inside it. That one mark covers all of it, and nothing inside it is checked for bumps, so check those rows yourself.
- `flat` excuses a straight run, but not a dent in it. Between two neighboring rows that are both marked `flat`, the board is taken to be straight.
- In a section, between a `corner` and the row next to it, on either side, the fitted board goes no lower than the lower of the two rows, and no higher than the higher. So a belly or a crown beside a corner needs a row of its own. With a foil, that's the shape which is then scaled. It doesn't hold along the board, which can swell between two sections of different shapes.
- `tolerance 1/16` ignores bumps up to that size. Set it to the finest mark that you measured to. It's 1/32 otherwise.
- Space your rows and sections fairly evenly. A long gap beside a short one can swell the fitted board by inches, and more rows cure that.
- Give a foil, or else sections at the tail and the nose. With no foil, the board is taken to get no thinner past the end sections.
- Give the foil a row at each section's distance. That's the only place where their thicknesses are compared.

**The blank** ([example](examples/blank.txt)) has rows of distance from its tail, **full** width, height of its bottom, and thickness. It's taken to be a square-edged slab that's straight from row to row, so allow for a domed deck in the thickness. `foam 1/8` says how much has to be left all round, and `foam deck 1/4` sets one of `tail`, `nose`, `rails`, `bottom` and `deck`.

`tape 1/16`, on any line of the blank's file, gives the distance from one mark of your tape to the next: more than 0, and at most 1". The start from the blank's tail and the heights at the tail and the nose are then each a whole number of marks. Each goes to the mark nearest to where it would be without that line, or the lower of two that are equally near. If that leaves too little foam, the board goes to the nearest marks that leave enough, up to 16 marks away, and if there are none it stays on the nearest. The verdict, the spare foam and the shortages are for the position that's given. So a snug board may not fit on a coarse tape's marks. If it would fit without the `tape` line, each shortage names that line, and no row of the board. Marks further off aren't tried, even in another part of a long blank.

## What it looks for
- A **reversal** is a dent that a straightedge would bridge.
- A **flat spot** is a run that's straight, or nearly, between two curves, even if they ease into it smoothly. A straight run into the tail or the nose, into a mark or across the stringer isn't one, and the turn into a marked hollow doesn't count as a curve.
- A **kink** is a point that turns over three times as sharply as both of its neighbors, so it takes two more rows on each side to see one. The apex of a rail isn't one. In the outline, the bottom and the foil, close rows are also judged as if they were 3" apart, so measuring more closely doesn't hide a corner. In a section, the closer the rows, the sharper a corner has to be to show.

A flat spot or a kink is reported only if it bends less than half, or more than twice, as sharply as both sides even after allowing for rounding to the tolerance. To see a slighter one, measure more finely and lower the tolerance. From 1/8" down, halving the tolerance never loses a flat spot: if no bump overlaps it at the finer one, it's reported as it was at the coarser. Each halving takes another pass over the rows, so a dense scan with a very fine tolerance can take several seconds.

The line to check is the measurement without which the curve is fairest, or for a kink among close rows, the corner itself. With few rows, as in most sections, the wrong one may be its neighbor.

If a dent remains whichever one row is left out, but goes when two or three neighbors are, the line is one of those: the dent's deepest row, or else the nearest to it. Its foam is measured against the curve without them all, so mend it and run the check again. **Three is the limit.** With four or more wrong rows side by side, or wrong rows that aren't neighbors, the line may be a right one.

Three faults in a section are listed after the bumps, and no mark excuses them:
- It's **too wide** if its widest row is further out than the outline's row at the same distance, by more than the tolerance.
- It's **thicker or thinner than the foil** if the height of its last row differs from the foil's row at the same distance, by more than the tolerance.
- It **crosses itself** if two of the straight edges between its rows cross, and don't just touch. The first edge that's crossed is named, with the first that crosses it.

For the fit, smooth curves through the measurements are sampled every 1/4" at 34 points round each half of the board and along its lowest and highest ridges, and at every measurement. The board is slid, lifted and tilted, with its stringer on the blank's.

A fit with 1/32" to spare is found wherever along the blank it lies. **These limits remain:**
- A fit with less to spare can be missed.
- The board is slid and tilted in steps of 1/64". So a fit can also be missed if the board is wedged against faces of the blank that slope by over 45 degrees, or stands more than half its length from its own baseline.
- If nothing fits, "the closest" is the best that a quicker search found. In a long blank, another position may lack a little less.

With a foil, the sections give only the shape. At each distance, that's scaled in height about the bottom curve until it's as thick on the stringer as the foil. Rails, concaves and keels scale with it, and widths don't. Each section also has to fit as it was measured.

## How sure it is
**Proved,** for any run that finishes:
- **Lengths.** A length that's accepted is exactly what was written: sign, feet, inches, and fraction or decimals. That a length which is written properly is accepted is only tested.
- **Marks.** Each row of the board is what its line says, mark and all, and is carried onto its curve. No row marked `corner` or `hollow` lies inside a reported bump, or is blamed for one. Nor does one marked `flat`, unless the bump is a reversal.
- **Hollows.** A `hollow` mark inside a hollow covers all of it. A hollow is covered only if it has a mark of its own: inside it, or on its rim. A rim between two hollows counts only on the stringer. That a mark on a rim does cover its hollow is only tested.
- **Dents.** If the straightedge shows a gap deeper than the tolerance, that's found as a reversal, and the board has a fault. The straightedge stops at each marked corner or hollow, and can miss a dent in a section that crosses itself. That every reversal which is reported is such a gap is only tested.
- **Flat spots.** From 1/8" down, each flat spot that's found at one tolerance is overlapped by a bump at half that tolerance. Finding it in the first place, and that it keeps its size and its line, are only tested.
- **Crossings.** A section is found to cross itself exactly when two of its edges cross. The first crossing is the one that's found, and the board then has a fault.
- **Sections and the foil.** A section is found thicker or thinner than the foil exactly when the foil has a row at its distance, and they differ by more than the tolerance. The board then has a fault.
- **The foil in the fit.** At each row of the foil, the deck is sampled on the stringer exactly that thickness above the bottom curve. Between two rows it's at least as high as the thinner, unless the fitted foil swells to over 100 feet. That nothing on the stringer is sampled higher, and how the rest of the shape is scaled, are only tested.
- **Corners in a section.** Between a corner and the row next to it, the curve that's fitted round a section stays between their two heights.
- **The fit.** The verdict is "fits" exactly when the one position that comes with it leaves the required foam at every sampled point. "Doesn't fit" doesn't prove that no other position would do.
- **The tape.** With a tape, the three numbers of the position are each a whole number of marks, whether or not the board fits. If any of the marks that are tried leave the required foam, so do those that are chosen. If the board doesn't fit, the tape is blamed, and no row is, exactly when the position that was found before going to the marks leaves the foam. That this is the position you'd get with no `tape` line, which marks are tried, that the nearest are chosen, and that those are the ones in the report are only tested.

**Those rules rest on steps that are only tested:**
- **Reading.** Splitting a file into lines and cells, filing a row under the right heading, and reading the tolerance, each section's distance and all of the blank's file, with its foam and tape.
- **The straightedge.** Plotting the rows, finding where it rests and so where the hollows are, and measuring a gap's depth. These are tried against a model that takes every pair of rows, on drawn outlines, bottoms and sections with marks.
- **Sampling.** Fitting the curves, taking points from them, and moving those points to the position in the blank.
- **Printing.** That the report lists each fault that was found, with the right words, lengths and lines, that it gives the position exactly, and that the exit code agrees with it.

**Also only tested:**
- That rounding a fair curve to the tolerance makes no bumps. It's tried on arcs, on curves whose curvature jumps about, with rows as close as 0.2", and on rockers, outlines and sections from formulas. It has two limits. A curve that already bends less than half, or more than twice, as sharply as on both sides may be reported only once it's rounded. And rounding both numbers of the rows on a slope can leave a dent of up to 1.42 tolerances, which is reported.
- That a run between two `flat` rows is sampled straight, that adding rows doesn't hide a corner which shows with rows 3" apart, and that a flat spot is found where the curve eases into it. Each is tried on drawn curves.
- That rows get the same bumps in the foil as in the outline, and the same fitted curve. Both are tried on drawn rows with marks.
- Finding other flat spots and kinks, and sections that are too wide.
- Which distance and line a fault names, and how much foam is spare or short. Two or three wrong neighbors, and rows sunk to any depth in a section, are tried on drawn curves.
- That the search finds a fit with 1/32" to spare. It's tried on drawn blanks that nearly fit in several other places, and on slabs at every tilt.

**Checked as it runs:** that the command reads no file but those that it's given.
