# Notes

## Open questions about the spec
- **What shape is a blank?** The spec calls it a rough slab. So it's taken to be square-edged and level from side to side, and straight between its measured stations. For a blank with a domed deck, give a thickness that holds across the board's width.
- **How much foam is required, and in which direction?** The blank's file has to say, and there's no default. It's measured straight up, down, sideways and lengthwise in the blank, and not square to a sloping skin.
- **How small a bump matters?** Up to 1/32" is taken for rounding, unless the board's file gives another tolerance.
- **How far does a mark reach?** One `hollow` covers the whole hollow that it's in, so a wrong measurement inside that hollow isn't reported either.

## Rules that must always hold
1. A corner or hollow that I marked as deliberate is never called a bump, or blamed for one.
2. My fractions of an inch are read exactly. A length that can't be is refused, and never rounded.
3. My board is said to fit only when the one position in the report leaves the required foam at every sampled point.
4. A fair curve isn't called bumpy just because I rounded my measurements to the tolerance.
5. A dent that I didn't mark is reported if it's deeper than the tolerance.
6. Every fault tells me how far from the tail it is, and which line of my file to check.
