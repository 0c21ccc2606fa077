# Reviews

## 2027-01-08, of b9be18d
I found two bugs, both in the report on bumps. I found no wrong "fits", panic or slow run.

**Tried,** through the built program:
- 6,000 wild boards and blanks, with marks, foils and tapes, and scans of up to 72,000 rows with noise, dents, corners and flats. None took over 6 s.
- 3,000 boards cut from a blank at a known position, and 1,500 with the foam raised until they no longer fitted. Pinning a board to one part of the blank never showed a fit that the search had missed.
- 1,500 blanks with seven tapes. Every position was on marks, and every misfit on the nearest.
- One wrong number in each row of the example, and in about 19,000 drawn curves and sections. Marked hollows, corners, wings and flats in 12,000 more. The same curve measured at several spacings.
- Odd lengths and `tape` lines, files from Windows, and files that are doubled, swapped, cut short or linked.

The boards below end with these lines:

    outline
    0, 9
    72, 9
    section 36
    0, 0
    0, 2

### Bug 1: a typo next to the tail or the nose is blamed on the end row, which is right

    bottom
    0, 2 11/32
    1, 3 7/32
    2, 2 3/32
    3, 1 31/32
    6, 1 5/8
    12, 1 1/16
    24, 1/4
    36, 0
    48, 1/4
    60, 1 1/16
    72, 2 11/32

**Right answer:** check line 3. It's an inch too high, and with `1, 2 7/32` there are no bumps. SPEC.md asks for the measurement most responsible.

**The program** finds the reversal at 1", but says `check line 2 (0", 2 11/32"): the curve is fairest without it`. Without line 2 the tail would drop 1 1/8" in one inch, where the next inch drops 1/8". Raising line 2 to agree with line 3, as `0, 4 11/32`, gets a kink that's blamed on line 4.

README.md allows a neighbor to be named "with few rows", but this gets worse with more. On fair outlines and bottoms with 67 to 109 rows 1" apart, I sank the second or second-last row by 1/2" or 1". The wrong line was named in 107 of 448. With rows 2" apart it was 19 of 453, and with 6" none of 480. The same typo in rows further in was always traced.

### Bug 2: a flat spot is lost when true rows are added
This bottom is dead level from 30" to 42", and eases into a curve at each end. `s` is the inches between rows.

    awk -v s=1 'BEGIN { print "bottom"; for (x = 0; x <= 72; x += s) {
      d = x < 30 ? 30 - x : x > 42 ? x - 42 : 0; printf "%s, %d/32\n", x, d * d / 25 + 0.5 } }'

**Right answer:** `flat spot in the bottom curve between 24" and 48", missing 9/64" of curve`, which is what `s` of 6, 3 and 2 all get. NOTES.md makes a straight run a flat spot if the curve beyond both ends bends over twice as sharply, after allowing for rounding. The rows that show this are all still there when `s` is 1, and the run is still straight.

**The program** says `No bumps over 1/32".` and exits with 0. With `s` of 0.5 it finds a flat spot again. Of 567 slight and plain flat spots that showed at some spacing from 6" to 1/4", 35 were lost at a closer one.

### For the owner to decide
README.md or NOTES.md names each of these gaps, so I don't count them as bugs. I saw each one, and each could hurt a shaper.
1. **A `hollow` mark hides large typos, even in rows outside the hollow that was meant.** In examples/shortboard.txt, change `4, -1/32` to `4, 1 1/32`: no bumps, it fits, and exit 0, with a 1" trench in the bottom. Change the rail's `9 3/8, 3/16` to `9 3/8, -1 3/16`: no bumps, and the misfit names only line 57, on the deck, which has no typo.
2. **With no foil, the board gets no thicker past its end sections either.** Cut the example off before `section 12`, and it has no bumps and fits, as a board that's 5/8" thick all along. Nothing warns of that, and README.md says only "no thinner".
3. **A tape can turn a fit into a misfit that blames the board.** Take a box 72" by 18" by 2", with corners marked, and `foam 1/8`.
   - It fits a slab 72 1/4" long. With `tape 1/4`, "the board is too long for the blank".
   - It fits the rows `0, 20, 0, 2 17/64` and `120, 20, 1/8, 2 17/64`. With `tape 1/16`, "the bottom curve strays". Yet it fits on those marks further along than the 16 that are tried, as adding `foam tail 45` shows.
4. **The fitted board can swell far past its rows, and a right row is then blamed.** Square sections 1", 2" and 2" thick at 0", 2" and 72" are 3 1/2" short at both faces of a 3" slab. A bottom of `0, 1`, `10, 0, corner`, `60, 0`, `66, 1` and `72, 4` gets a belly beside its corner, and is 19/32" short in a blank with that very rocker and 1/2" to spare.
5. **A corner that shows with rows 6" apart can be lost with rows 3" apart or closer.** With heights of `d * d / 500 + d / 20` in thirty-seconds, where `d` is the distance from 36", rows every 6" get a kink 5/16" high, and rows every 3" or 1" get no bumps. NOTES.md promises only the corners that show at 3".

## 2027-01-08, second review, of 5b4db02
I found three more bugs: a fit that the search misses, a flat spot that a finer tolerance loses, and a right row that's blamed for two wrong ones. I found no wrong "fits" and no panic. The code is the same as in the review above, so its two bugs are still open.

**Tried,** through the built program, where that review didn't look:
- The example board in 4,700 blanks, most of them much longer than it. I held it to parts of each blank that it didn't fit. In 1,200, I also lengthened the blank and moved the board's baseline.
- The same rows at several tolerances, and turned end for end. Two typos at once, runs of wrong rows, and smooth dents, in 13,500 drawn curves. Typos in 8,000 sections with rows as close as 1/2".
- 6,000 fair curves with the uneven stations that shapers use, and 6,000 with stray marks. None got a bump. Adding rows at uneven places lost none of 5,500 corners.
- 1,200 smooth boards in a slab that's just as thick. None was over 1/32" short.
- Noisy scans of both the board and the blank, at the edge of fitting. The slowest took 9 s, with 72,000 rows in each long curve.
- Pipes, a full disk, a closed output, a folder, and files in other encodings.

### Bug 3: a board that fits a long blank is said not to
Run examples/shortboard.txt with this 10'6" blank:

    foam 1/8
    0, 13 1/2, 3 1/2, 2 5/8
    12, 19 3/4, 2, 3
    24, 23, 7/8, 3 1/4
    36, 24 1/4, 1/4, 3 1/2
    48, 24 1/2, 0, 3 5/8
    60, 24 1/2, 0, 3 3/4
    72, 24 1/2, 1/8, 3 5/8
    84, 24 1/4, 3/8, 3 5/8
    96, 23 3/4, 1, 3 3/8
    108, 21 3/4, 2, 3 1/8
    120, 17, 3 3/8, 2 7/8
    126, 13 1/2, 4 1/4, 2 5/8

**Right answer:** it fits, 1 31/32" from the blank's tail, 2 27/32" up at the tail and -1 23/32" at the nose. That has 3/64" to spare at the bottom and 1/16" at the deck, and README.md allows a miss only with less than 1/64". The program finds that very position if the blank's last four rows are cut off, or if `foam nose 46` asks for more foam.

**The program** says `It doesn't fit`, exits with 1, and says in four places that the bottom curve strays. Its closest position is 46 7/8" from the tail.

The same slip breaks the rule in NOTES.md that a misfit gets the position that lacks the least foam. In 12 of 1,147 misfits in smooth blanks of 9' to 10'6", another position lacked 1/32" to 5/64" less.

### Bug 4: a finer tolerance loses a large flat spot

    bottom
    0, 1 17/32
    6, 3/4
    12, 1/4
    18, 1/16
    24, 0
    30, 0
    36, 0
    42, 1/16
    48, 1/4
    54, 3/4
    60, 1 17/32
    66, 2 19/32
    72, 3 15/16
    outline
    0, 9
    72, 9
    section 36
    0, 0
    0, 2

**Right answer:** a flat spot at 30". With `tolerance 1/16`, these rows get `flat spot in the bottom curve between 18" and 42", missing 1/2" of curve`. A bump that's over 1/16" is over 1/32" too, and README.md says that lowering the tolerance shows more.

**The program,** at the usual tolerance, says `No bumps over 1/32".` and exits with 0. With `tolerance 1/64` it finds a flat spot again, but missing only 1/16".

Unlike bug 2, no row changes here. Of 428 bottoms with a straight or nearly straight run, measured to 1/256", 129 lost their flat spot at some finer tolerance between 1/16" and 1/256".

### Bug 5: when two neighboring rows are wrong, only a right row is named
In examples/shortboard.txt, change line 26 to `42, 1 1/8` and line 27 to `48, 1 3/8`. Each is then an inch too high.

**Right answer:** check line 26 or 27. They're the only rows inside the dent, and SPEC.md asks for the measurement most responsible.

**The program** finds the reversal, 55/64" deep, but says `check line 28 (54", 25/32"): it leaves 3/4" more foam than the curve through its neighbors`. That row is right. Raise it to agree with the two before it, as `54, 1 25/32`, and the program names line 25, which is right too.

README.md allows a neighbor to be named "with few rows", but this is the usual answer with many. I sank two neighboring rows of fair outlines and bottoms by 1/2" or 1". With rows 3" apart, neither was named in 475 of 488. With rows 1" apart it was 232 of 496.

### For the owner to decide
These are more gaps that README.md or NOTES.md names or implies. I saw each one.

6. **A hard corner that falls between two rows isn't a bump.** A bottom of two straight lines, which rise 1" in 8" each way from a corner at 36", gets a kink 3/4" high with rows every 6". Move the corner to 38", and it has no bumps, with rows every 6" or every 3".
7. **A section that's too wide gets no fault unless the outline has a row at its very distance.** In the example, change `9 5/8, 13/16` to `10 3/8, 13/16`, and it's "3/4" wider than the outline". Change `section 36` to `section 37` as well: no fault, it fits, and exit 0.
8. **A snug position can be one that nobody could measure.** Add `foam deck 0.29` to the example blank, and the board fits `533800829/1500000000"` above the baseline. With `foam deck 19/64`, the closest is `0.087864687"` above it.
9. **A section that's typed too thin is called a foil that's too thick.** Give the example a foil of `0, 5/8`, `18, 2`, `36, 2 1/2`, `54, 2` and `74, 3/8`, and it fits. Change line 46 from `0, 1 5/8` to `0, 5/8`, and it's 29/32" short, with "the foil is too thick there" at a row that's right. The report on bumps does name line 46, unless that row is marked `hollow`.
