# Reviews

## 2027-01-08, of b9be18d
I found two bugs, both in the report on bumps. I found no wrong "fits", panic or slow run.

**Tried,** through the built program:
- 6,000 wild boards and blanks, with marks, foils and tapes, and scans of up to 72,000 rows with noise, dents, corners and flats. None took over 6 s.
- 3,000 boards cut from a blank at a known position, and 1,500 with the foam raised until they no longer fitted. Pinning a board to one part of the blank never showed a fit that the search had missed.
- 1,500 blanks with seven tapes. Every position was on marks, and every misfit on the nearest.
- One wrong number in each row of the example, and in about 19,000 drawn curves and sections. Marked hollows, corners, wings and flats in 12,000 more. The same curve measured at several spacings.
- Odd lengths and `tape` lines, files from Windows, and files that are doubled, swapped, cut short or linked.

The boards below end with these lines:

    outline
    0, 9
    72, 9
    section 36
    0, 0
    0, 2

### Bug 1: a typo next to the tail or the nose is blamed on the end row, which is right

    bottom
    0, 2 11/32
    1, 3 7/32
    2, 2 3/32
    3, 1 31/32
    6, 1 5/8
    12, 1 1/16
    24, 1/4
    36, 0
    48, 1/4
    60, 1 1/16
    72, 2 11/32

**Right answer:** check line 3. It's an inch too high, and with `1, 2 7/32` there are no bumps. SPEC.md asks for the measurement most responsible.

**The program** finds the reversal at 1", but says `check line 2 (0", 2 11/32"): the curve is fairest without it`. Without line 2 the tail would drop 1 1/8" in one inch, where the next inch drops 1/8". Raising line 2 to agree with line 3, as `0, 4 11/32`, gets a kink that's blamed on line 4.

README.md allows a neighbor to be named "with few rows", but this gets worse with more. On fair outlines and bottoms with 67 to 109 rows 1" apart, I sank the second or second-last row by 1/2" or 1". The wrong line was named in 107 of 448. With rows 2" apart it was 19 of 453, and with 6" none of 480. The same typo in rows further in was always traced.

### Bug 2: a flat spot is lost when true rows are added
This bottom is dead level from 30" to 42", and eases into a curve at each end. `s` is the inches between rows.

    awk -v s=1 'BEGIN { print "bottom"; for (x = 0; x <= 72; x += s) {
      d = x < 30 ? 30 - x : x > 42 ? x - 42 : 0; printf "%s, %d/32\n", x, d * d / 25 + 0.5 } }'

**Right answer:** `flat spot in the bottom curve between 24" and 48", missing 9/64" of curve`, which is what `s` of 6, 3 and 2 all get. NOTES.md makes a straight run a flat spot if the curve beyond both ends bends over twice as sharply, after allowing for rounding. The rows that show this are all still there when `s` is 1, and the run is still straight.

**The program** says `No bumps over 1/32".` and exits with 0. With `s` of 0.5 it finds a flat spot again. Of 567 slight and plain flat spots that showed at some spacing from 6" to 1/4", 35 were lost at a closer one.

### For the owner to decide
README.md or NOTES.md names each of these gaps, so I don't count them as bugs. I saw each one, and each could hurt a shaper.
1. **A `hollow` mark hides large typos, even in rows outside the hollow that was meant.** In examples/shortboard.txt, change `4, -1/32` to `4, 1 1/32`: no bumps, it fits, and exit 0, with a 1" trench in the bottom. Change the rail's `9 3/8, 3/16` to `9 3/8, -1 3/16`: no bumps, and the misfit names only line 57, on the deck, which has no typo.
2. **With no foil, the board gets no thicker past its end sections either.** Cut the example off before `section 12`, and it has no bumps and fits, as a board that's 5/8" thick all along. Nothing warns of that, and README.md says only "no thinner".
3. **A tape can turn a fit into a misfit that blames the board.** Take a box 72" by 18" by 2", with corners marked, and `foam 1/8`.
   - It fits a slab 72 1/4" long. With `tape 1/4`, "the board is too long for the blank".
   - It fits the rows `0, 20, 0, 2 17/64` and `120, 20, 1/8, 2 17/64`. With `tape 1/16`, "the bottom curve strays". Yet it fits on those marks further along than the 16 that are tried, as adding `foam tail 45` shows.
4. **The fitted board can swell far past its rows, and a right row is then blamed.** Square sections 1", 2" and 2" thick at 0", 2" and 72" are 3 1/2" short at both faces of a 3" slab. A bottom of `0, 1`, `10, 0, corner`, `60, 0`, `66, 1` and `72, 4` gets a belly beside its corner, and is 19/32" short in a blank with that very rocker and 1/2" to spare.
5. **A corner that shows with rows 6" apart can be lost with rows 3" apart or closer.** With heights of `d * d / 500 + d / 20` in thirty-seconds, where `d` is the distance from 36", rows every 6" get a kink 5/16" high, and rows every 3" or 1" get no bumps. NOTES.md promises only the corners that show at 3".
