# Notes

## Rules that must always hold
1. A corner or hollow that I marked as deliberate, in the foil or any other curve, is never called a bump, or blamed for one.
2. My fractions of an inch are read exactly. A length that can't be is refused, and never rounded.
3. My board is said to fit only when the one position in the report leaves the required foam at every sampled point.
4. A fair curve isn't called bumpy just because I rounded my measurements to the tolerance, however close its rows are.
5. A dent that I didn't mark as a corner or a hollow is reported if it's deeper than the tolerance.
6. Every fault tells me how far from the tail it is, and which line of my file to check.
7. A run between two neighboring rows that I marked flat is straight when the fit is judged.
8. When the fit is judged, my board is exactly as thick on the stringer as each row of my foil says, and between two rows is never thinner than the thinner.
9. Between a corner in my section and the row next to it, the fitted section stays between their two heights.
10. With a `tape` line, every number of the position is on one of my marks.
11. From 1/8" down, a place that has a flat spot at one tolerance has a bump at half that tolerance.
12. If only my tape keeps my board from fitting, no row of my board is blamed.
13. If my nearest marks lack foam, my board moves past them in order to fit, by up to 16 marks.

## Other rules
### The files and the report
- A board has at most one foil, and a blank at most one `tape` line, which may come anywhere and has to be more than 0. A foil's thickness may be 0, but not negative. A foil with fewer than two rows is refused at its heading's line.
- Sizes that are worked out are shown in sixty-fourths: a bump to the nearest, spare foam rounded down, and a shortage rounded up. A position is never rounded.
- At one distance, bumps are listed for the outline, the bottom, the foil and then the section. The sections' faults follow the bumps, as width, thickness and then crossing.

### Finding faults
- For rule 4, a fair curve bends only one way, and nowhere more than twice or less than half as sharply as on both sides. Where rounding leaves a dent that's deeper than the tolerance, rule 5 wins.
- A hollow is all that one straightedge bridges. A mark on its rim covers it, unless there's another hollow, or another `hollow` row, just beyond that rim. One on the stringer covers both sides of a double concave, if they start at the very next row. A mark on a row that's neither sunk nor a rim covers only that row, so the edge of a very shallow hollow can be a kink.
- A straight run is a flat spot if the curve at each end, or over the run's own length beyond it, is sharp enough. Beside a dead straight run, the allowance for rounding is spread over twice the length. A run into the tail, the nose or a mark, or across the stringer, is none. The turn into a marked hollow isn't a curve, and a run can't ease into a dent's rim or a kink.
- For rule 11, the flat spot is reported just as it is at the coarser tolerance, with the same line to check, unless a bump at the finer one overlaps it. A tolerance of 0 isn't half of any other.
- Along the board, close rows are also judged as if they were 3" apart. A corner among them is one kink, which names the row that stands out furthest, and a mark there excuses the rows around it. The apex of a section's rail is never a kink.
- A flat spot or a kink at the edge of a reversal is reported only as that reversal.
- A section's width is that of its widest row, and its thickness is the height of its last. One that's narrower than the outline has no fault.
- Edges that only touch don't cross, even where the section passes through its own edge exactly at a row. The first edge that's crossed is named, with the first that crosses it.

### The row to check for a bump
- If a dent remains whichever one row is left out, two or three neighbors are blamed. They're the fewest that remove it, then those that leave the curve fairest, and then those with the most rows inside the dent. A dent is gone when no reversal overlaps it, judging by four rows beyond each rim. The line is that of the dent's deepest row, or else the nearest of them to it.
- A section's `0, 0` is what the rest is measured from. It's never one of those neighbors, and a dent there is blamed on another row if there's one that isn't a corner or a hollow.
- A row's foam is measured against the smooth curve without the wrong rows, square to the line between its neighbors, and only on its own side of a section. If that side isn't across from the row, no amount is given.

### The fit
- Foam is measured straight up, down and sideways in the blank, and lengthwise to its two ends, and not square to a sloping skin.
- Each slice of the board is sampled at 34 points round its half, and on its lowest and highest ridges. A section is stretched to the outline's width, and also has to fit as it was measured.
- A foil scales rails, concaves and keels, even past the end sections. A height that would be scaled to more than ten million inches counts as that much, so its shortage is understated.
- Between two measurements, the board is at least as wide as the narrower, however the fitted curve sags. With no foil, it's also at least as thick as the thinner section.
- The fitted curve leaves a `flat` run smoothly, unless the next run is straight too. Where it would break rule 9, it runs level at the height that it would have passed, before any foil scales it. So a vee may count as level for most of its width.
- A tape's marks are counted from the blank's tail and from its baseline, below it as well as above. Nearest is by the sum of the squares of how far the three numbers move. A tie goes to the lower start, then the lower tail and then the lower nose. Marks that would tilt the board too far are never used.

### The row to check for a shortage
- A shortage between two rows names the one that lacks more foam itself, else the nearer, else the one toward the tail. A row with no width, such as the tip of the nose, isn't called too wide for a place that has some.
- A place that's too thick is blamed for the shortages that it causes elsewhere, by pushing the board toward a face, if it accounts for at least half. Otherwise the bottom curve is.
- With a foil, too much thickness names the foil's row, judging by the bottom and the deck together, even if it's a scaled rail or keel that lacks foam. With no foil, or at a section that's thicker than the foil's curve by however little, it names the section's row that's furthest from the bottom curve.
