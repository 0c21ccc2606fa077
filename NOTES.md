# Notes

## Rules that must always hold
1. A corner or hollow that I marked as deliberate, in the foil or any other curve, is never called a bump, or blamed for one.
2. My fractions of an inch are read exactly. A length that can't be is refused, and never rounded.
3. My board is said to fit only when the one position in the report leaves the required foam at every sampled point.
4. A fair curve isn't called bumpy just because I rounded my measurements to the tolerance, however close its rows are.
5. A dent that I didn't mark as a corner or a hollow is reported if it's deeper than the tolerance.
6. Every fault tells me how far from the tail it is, and which line of my file to check.
7. A run between two neighboring rows that I marked flat is straight when the fit is judged.
8. When the fit is judged, my board is exactly as thick on the stringer as each row of my foil says, and between two rows is never thinner than the thinner.
9. Between a corner in my section and the row next to it, the fitted section stays between their two heights.
10. With a `tape` line, every number of the position is on one of my marks.
11. From 1/8" down, a place that has a flat spot at one tolerance has a bump at half that tolerance.
12. If only my tape keeps my board from fitting, no row of my board is blamed.
13. If my nearest marks lack foam, my board moves past them in order to fit, by up to 16 marks.

## Other rules
- A blank is square-edged, level from side to side, and straight between its measured stations.
- The blank's file has to say how much foam is required. It's measured straight up, down and sideways in the blank, and lengthwise to its two ends, and not square to a sloping skin.
- A bump of up to 1/32" is taken for rounding, unless the board's file gives another tolerance.
- For rule 4, a fair curve bends only one way, and nowhere more than twice or less than half as sharply as on both sides. What could be such a curve, rounded, is no flat spot or kink. A curve that's less even than that can pass when it's measured finely, and get a flat spot or a kink when it's rounded.
- Where both numbers of a row are rounded, a straight slope can show a dent of up to 1.42 tolerances. Rule 5 wins over rule 4 there, and it's reported.
- One `hollow` covers the whole hollow that it's in, which is all that one straightedge bridges, so nothing inside it is checked for bumps. A mark on its rim covers it too, unless there's another hollow, or another `hollow` row, just beyond that rim. One on the stringer covers both sides of a double concave, if they start at the very next row. A mark on a row that's neither sunk nor a rim covers only that row, so the edge of a very shallow hollow can be a kink.
- Except between two `flat` rows, the board follows the smooth curve over any gap, however uneven the spacing. With no foil, sections that are 1", 2" and 2" thick at 0", 2" and 72" make a board 10" thick.
- A length may have halves down to 1/1024, thirds, or nine decimal places, and be up to 100 feet. One such as 1/7 is refused.
- Sizes that are worked out are shown in sixty-fourths: a bump to the nearest, spare foam rounded down, and a shortage rounded up. A position is never rounded.
- A straightedge is never laid across a marked corner or hollow, so a dent is measured only as far as the nearest one on each side.
- A flat spot or a kink at the edge of a reversal is reported only as that reversal.
- A straight run is a flat spot if the curve at each end, or over the run's own length beyond it, bends more than twice as sharply after allowing for rounding. Beside a dead straight run, that allowance is spread over twice the length. A dent's rim or a kink isn't a curve that a run can ease into.
- If twice the tolerance is at most 1/8", each flat spot that it would get is reported just as it would be there, with the same line to check, unless a bump at the board's own tolerance overlaps it. A tolerance of 0 isn't half of any other, so it gets only its own.
- A rocker that all but stops bending in the middle may be a flat spot, since it can't be told from a curve that eases into a short straight run. That's often so for a pure cubic that's measured closely, and for a few in a hundred rockers that blend a parabola with a higher power. A `flat` mark excuses it.
- The foil is checked for bumps just as the outline is. At one distance, bumps are listed for the outline, the bottom, the foil and then the section.
- In the outline, the bottom and the foil, a corner that shows with rows 3" apart is still one kink when true rows are added between them. It names the row that stands out furthest, and a mark there excuses the rows around it. A tight, smooth turn that looks like a corner with rows 3" apart is a kink too.
- When two or three neighbors are blamed for a dent, they're the fewest that remove it, then those that leave the curve fairest, and then those with the most rows inside the dent. A corner, a hollow or a section's `0, 0` is never among them. A dent is gone when no reversal overlaps it, judging by four rows beyond each rim.
- A section's `0, 0` is what the rest is measured from, so a dent there is blamed on another row if there's one that isn't a corner or a hollow.
- The foam that a row leaves is measured square to the line between its neighbors, and only against its own side of a section: the deck for a row of the deck, and the bottom for a row of the bottom. If that side isn't across from the row, no amount is given.
- A section is stretched to the outline's width, and also has to fit as it was measured. One that's narrower, or has no row of the outline at its distance, gets no fault for its width.
- A section's thickness is the height of its last row. It's a fault if that differs by more than the tolerance from the foil's row at the same distance, whatever the marks. With no such row, there's no fault. A section's faults are listed as width, thickness and then crossing.
- A section that passes through one of its own edges exactly at a row only touches that edge, and doesn't cross itself. So one that goes out and comes back that way, both times exactly at a row, gets no fault.
- A board has at most one foil, with at least two rows, in order from 0 to the nose. A thickness may be 0, but not negative. A foil with too few rows is refused at its heading's line.
- With a foil, the sections give only the shape. At each distance, even past the end sections, that's scaled in height about the bottom curve until it's as thick on the stringer as the foil, which is fitted as the outline is. Each section also has to fit as it was measured.
- A height that would be scaled to more than ten million inches counts as that much, so the shortage that's reported is less than the true one. Only a section that's a hair thick on the stringer gets there.
- The fitted curve leaves a run that's marked `flat` smoothly, with no corner, unless the next run is straight too.
- Where the smooth curve would break rule 9, the section runs level at the height that it would have passed, and everywhere else it keeps that curve. So a vee isn't taken to be straight, and may count as level for most of its width. The rule is only for the fit: a bump's line is still compared with the smooth curve through its neighbors.
- Rule 9 holds in a section, and not along the board between sections, where the board follows the smooth curve. So where the shape changes, it can swell past every row. With a 1/8" vee and a round rail at 0", and square rails at 12" and 72", all 1 7/8" thick, it's 55/64" short in a 2 3/8" slab. With the middle section at 36", it fits.
- Between two measurements, the board is taken to be at least as wide as the narrower, and as thick as the thinner, however the fitted curve sags. With a foil, it's the foil's rows that count for thickness.
- The board is tilted by at most 30 degrees, and is never turned end for end, rolled or moved sideways.
- If the board fits in several parts of a long blank, the position that's given needn't be the roomiest.
- If no position fits, the one that lacks the least foam of those that a quick search tries is reported, or with a tape the marks nearest to it, with each run of the board that's short there. Too much rocker usually shows at the tail, the middle and the nose at once.
- A blank has at most one `tape` line, anywhere in its file, of more than 0 and at most 1". Marks are counted from the blank's tail and from its baseline, below it as well as above.
- With a tape, the start and the two heights each go to the mark that's nearest to where they'd be without it, or the lower of two that are equally near. The verdict, the spare foam and the shortages are for the position on the marks, so a board that fits only between marks doesn't fit.
- For rule 13, the board goes to the nearest marks that leave the foam, looking 16 each way for each number. Nearest is by the sum of the squares of how far the three numbers move. A tie goes to the lower start, then the lower tail and then the lower nose. Marks that would tilt the board by over 30 degrees are never used.
- A shortage between two rows names the one that lacks more foam itself, or the nearer if neither lacks any. A row with no width, such as the tip of the nose, isn't called too wide for a place that has some.
- A section that's too thick is blamed for the shortages that it causes elsewhere, by pushing the board toward a face, if it accounts for at least half. Otherwise the bottom curve is. The row that's named is the section's furthest from the bottom curve, though the wrong one may be on its other side.
- With a foil, a row of the foil is blamed in place of that section. Between two rows, it's the one that lacks more foam at bottom and deck together, else the nearer, else the one toward the tail. But if the place that's too thick is a measured section that's thicker than the foil's curve there, by however little, the section is named.
- The foil is blamed even when it's a section's scaled rail or keel that lacks foam. So if a section's last row is typed far too thin where the foil has no row, its rails are scaled far too high, and the report says that the foil is too thick.
